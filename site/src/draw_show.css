/* The padding keeps the zoom buttons off the paper. */
.stage :global(.sheet) { padding: 0.2rem 0.6rem 3.2rem }
.stage { padding: 1rem 1rem 0.4rem; gap: 0.6rem }
.caller { font-family: var(--font-heading); font-size: 1.2rem; font-style: italic; text-align: center }

.pulls { display: grid; gap: 0.4rem; margin: 0; padding: 0; list-style: none }

.pulls li {
  display: grid;
  grid-template-columns: auto 1fr auto;
  align-items: center;
  gap: 0.7rem;
  margin: 0;
  padding: 0.4rem 0.7rem;
  border: 1px solid var(--border);
  background: var(--card);
  line-height: 1.3;
}

.pulls .skipped { border-style: dashed; background: none; color: var(--muted-foreground) }
.pulls .mine { border-color: var(--primary) }
.pulls small { display: block; color: var(--muted-foreground) }
.turn { display: grid; place-items: center; min-width: 1.6rem; height: 1.6rem; border: 1px solid; border-radius: 1rem; font-size: 0.8rem; font-weight: 700 }
.hat { display: grid; justify-items: center; gap: 0.4rem; padding: 0.6rem; color: var(--muted-foreground) }

@media (prefers-reduced-motion: no-preference) {
  .stage :global(.piece) { transform-box: fill-box; transform-origin: center; animation: land 0.6s ease-out }
  .pulls li { animation: pull 0.4s ease-out }
  .hat :global(.slip) { animation: shake 0.35s ease-in-out infinite alternate }
  .hat :global(.slip:nth-child(even)) { animation-direction: alternate-reverse }
}

@keyframes land { from { opacity: 0; transform: translateY(-20%) scale(1.8) rotate(-9deg) } }
@keyframes pull { from { opacity: 0; transform: translateY(1.2rem) rotate(2deg) } }
@keyframes shake { to { transform: translateY(-4px) } }
