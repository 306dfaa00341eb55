.book {
  display: grid;
  grid-template-columns: minmax(0, 1fr);
  padding: 0.7rem 0.9rem;
  border-radius: 8px;
  background: #6b2a1d;
  box-shadow: 0 10px 24px #0004;
  color: #33291d;
  font-family: var(--font-heading);
  font-size: 1.05rem;
}

.leaf { display: flex; flex-direction: column; align-items: center; gap: 0.6rem; padding: clamp(1.1rem, 3.5vw, 2.8rem); background: #f6ecd2; text-align: center }
.leaf, .leaf > * { margin: 0 }
.verso { justify-content: center }

/* Side by side, the pages darken toward the spine, and more lie under them. */
@media (min-width: 56rem) {
  .book { grid-template-columns: repeat(2, minmax(0, 1fr)); min-height: 36rem; padding-inline: 1.2rem }
  .verso { box-shadow: inset -2.2rem 0 2rem -2rem #6b4a1c80, -3px 0 #d9cba6, -6px 0 #efe3c4 }
  .recto { box-shadow: inset 2.2rem 0 2rem -2rem #6b4a1c60, 3px 0 #d9cba6, 6px 0 #efe3c4 }
}

/* Four photo corners hold the sheet down. */
.mount { position: relative; width: 100%; margin-bottom: 1rem }
.mount :global(.sheet) { max-height: none }

.mount::after {
  --corner: #3a2c20 1.1rem, transparent 0;
  content: "";
  position: absolute;
  inset: -0.35rem;
  background:
    linear-gradient(45deg, var(--corner)), linear-gradient(135deg, var(--corner)),
    linear-gradient(225deg, var(--corner)), linear-gradient(315deg, var(--corner));
  pointer-events: none;
}

.dateline { color: #8f3420; font-size: 0.8rem; letter-spacing: 0.16em; text-transform: uppercase }
.recto h2 { margin-top: 1rem; font-size: 2.1rem; font-weight: 400; line-height: 1.15 }
.stock { font-style: italic }
.recto ol { width: 100%; margin: 0.8rem 0; padding: 0; text-align: start }
.recto li { display: flex; align-items: baseline; gap: 0.4rem; margin-block: 0.45rem }

/* A title can't squeeze a name below its longest word, unless that would take most of the line. */
.recto i { max-width: 70%; overflow-wrap: break-word; text-align: end }
.leader { flex: 1; min-width: 1rem; border-bottom: 1px dotted #8a7756 }
.skipped { color: #655539; font-size: 0.95rem }
.folio { display: flex; justify-content: space-between; width: 100%; margin-top: auto; padding-top: 1rem }
