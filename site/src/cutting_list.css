/* The drawing stays in view while the rows scroll: above them, or beside them if there's room. */
.cutting { --under-bar: 3.2rem; display: flex; flex-direction: column; gap: 1rem 1.5rem }
.press-bed { position: sticky; top: var(--under-bar); z-index: 3; gap: 0.4rem; padding: 0.6rem }
.press-bed :global(.sheet) { max-height: 28vh }
.cuts :global(thead th), .cuts :global(thead th *) { white-space: normal }

/* So a row that the keyboard reaches isn't left behind the drawing or a bar. */
.row-link { scroll-margin-block: calc(var(--under-bar) + 28vh + 4rem) 8rem }

@media (min-width: 72rem) {
  .cutting { flex-direction: row; align-items: start }
  .cuts { flex: 0 0 45rem }
  .press-bed { --under-bar: 4.5rem; flex: 1 }
  .press-bed :global(.sheet) { max-height: 60vh }
  .row-link { scroll-margin-block: 5rem 2rem }
}

.outline :global(rect) { fill: #fffaf0; stroke: #2b2724; stroke-width: 0.7; vector-effect: non-scaling-stroke }
.outline text { fill: #2b2724; font-weight: 700; text-anchor: middle; dominant-baseline: central }
.part { fill: #1f6fd040; stroke: #1f6fd0; stroke-width: 1.5; vector-effect: non-scaling-stroke }
.knife { stroke: #e01b00; stroke-width: 3; vector-effect: non-scaling-stroke }

@media print {
  .press-bed { position: static }
}
