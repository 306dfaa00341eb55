/* An upright tablet has no room for nine columns. In a pane this narrow, the rows become cards. */
@media screen and (width < 64rem) {
  .positions { max-width: 44rem }
}

/* On its side, it has room if the titles and the inks wrap sooner. */
.positions :global(table) { min-width: 0 !important }

/* On paper, the figures take just the room that they need, and the three texts share the rest. */
@media print {
  .positions :global(table) { table-layout: fixed; width: 100% }
  .positions :global(:is(th, td)) { width: auto; min-width: 0; padding-inline: 0.25rem; font-size: 0.75rem }
  .positions :global(th), .positions :global(th *) { white-space: normal }
  .positions :global(th svg) { display: none }
  .positions :global(th:has([data-field=lies])) { width: 4.6rem }
  .positions :global(th:has([data-field=number], [data-field=left], [data-field=top])) { width: 2.6rem }
  .positions :global(th:has([data-field=across], [data-field=down])) { width: 3.2rem }
}
