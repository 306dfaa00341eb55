.ticket { display: flex; flex-wrap: wrap; gap: 0.8rem 2.4rem; padding-block: 0.9rem; border-top: 3px double var(--input); border-bottom: 1px solid var(--border) }
dt { color: var(--muted-foreground); font-size: 0.72rem; letter-spacing: 0.09em; text-transform: uppercase }
dd { margin: 0.15rem 0 0 }
