/* An upright tablet has no room for nine columns. In a pane this narrow, the rows become cards. */
@media screen and (width < 64rem) {
  .positions { max-width: 44rem }
}

/* On its side, it has room if the titles and the inks wrap sooner. */
.positions :global(table) { min-width: 0 !important }
