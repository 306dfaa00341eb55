@import "stet/look";

@palette { color: #b03d26; gray: warm }

:root {
  --background: light-dark(#faf6ee, #1b1815);
  --card: light-dark(#fffdf8, #25211d);
  --bed: light-dark(#e6dfd1, #37312b);
  --radius: 5px;
  --font-size: 15px;
  --font-heading: "Iowan Old Style", "Palatino Linotype", Palatino, Georgia, "Liberation Serif", serif;
}

main { overflow-wrap: anywhere }
h1 { font-size: 2.2rem; letter-spacing: -0.01em }
h2 { font-family: var(--font-heading); font-size: 1.4rem }

.brand { font-family: var(--font-heading); font-size: 1.2rem; white-space: nowrap }
.me { --gap: 0.5rem; flex-wrap: nowrap; color: inherit; text-decoration: none }
.me .name { max-width: 10rem; overflow: hidden; text-overflow: ellipsis; white-space: nowrap }

/* An operator's links leave no room for her name. */
@media (max-width: 68rem) {
  .me .name { display: none }
}

@media (48rem < width < 56rem) {
  .shell > header nav svg { display: none }
}

/* On the smallest phones, the bar would make the whole screen scroll sideways. */
@media (width < 22rem) {
  .brand { font-size: 1rem }
}

/* A sheet with one red corner. */
.mark {
  width: 1.6rem;
  height: 1.25rem;
  border: 2px solid;
  background: linear-gradient(var(--primary) 0 0) right 1px bottom 1px / 40% 55% no-repeat;
}

/* A sheet, and beside it whatever is being done to it. */
.bench { display: grid; grid-template-columns: minmax(0, 1fr); gap: 1.5rem; align-items: start }

@media (min-width: 56rem) {
  .bench { grid-template-columns: minmax(0, 1fr) var(--side, 24rem) }
  .bench.even { grid-template-columns: repeat(2, minmax(0, 1fr)) }
  .bench > .press-bed { position: sticky; top: 4.5rem }
}

form:has(> .bench) { max-width: none }
.fields { display: grid; grid-template-columns: repeat(auto-fit, minmax(6.6rem, 1fr)); gap: 0.6rem; align-items: start }
h3:has(+ .fields) { margin-bottom: -0.6rem }
.loose { --gap: 0.5rem 1.2rem }
.tight { --gap: 0.35rem }
.steps { display: grid; gap: 0.6rem }
.advice { font-size: 0.85rem }
.note { font-family: var(--font-heading); font-size: 1.1rem; font-style: italic; white-space: pre-line }

/* Stet lists a draft's texts itself, so they aren't isolated (share/reading_order.stet). */
.draft dd { unicode-bidi: plaintext; text-align: left }

/* A side that's refused takes the focus, and would otherwise be left under the top bar. */
html:has(.size-limit) { scroll-padding-top: 6rem }

/* The table that a sheet lies on. */
.press-bed { display: grid; align-content: center; gap: 0.9rem; margin: 0; padding: clamp(0.9rem, 2.5vw, 1.6rem); border-radius: var(--radius); background: var(--bed); overflow: hidden }
.press-bed figcaption { color: var(--foreground); font-size: 0.8rem; text-align: center; opacity: 0.75 }
.lettering { font-family: var(--font-heading) }
.lettering text { text-anchor: middle; dominant-baseline: central }

.slip { display: inline-block; width: 1rem; height: 1.9rem; margin-inline: 0.1rem; border: 1px solid #b39a66; border-top: 4px solid #b03d26; background: #fbf1d6; rotate: -6deg }
.slip:nth-child(even) { rotate: 7deg }

.inks { display: inline-flex; flex-wrap: wrap; gap: 0.2rem 0.9rem }
.ink { display: inline-flex; align-items: center; gap: 0.4rem }
.dab { flex: none; width: 0.85rem; height: 0.85rem; border-radius: 0 50% 50% 50%; rotate: 45deg; box-shadow: 0 0 0 1px #8886; print-color-adjust: exact }

.welcome { min-height: 100dvh; display: grid; align-content: center }
.welcome .bench { align-items: center }
.sign-in { width: 100%; max-width: 24rem; margin-inline: auto }
.signed-out { visibility: hidden }
.sign-in-again { width: 26rem; border: 0; background: none; box-shadow: none }
.sign-in-again[open] { display: grid; gap: 1rem }
.sign-in-again > .row { order: -1 }
.sign-in-again::backdrop { background: var(--background) }
.short-form { max-width: 28rem }

@media print {
  tr { break-inside: avoid }
}
