.job-card { position: relative; display: grid; grid-template-columns: repeat(auto-fit, minmax(min(17rem, 100%), 1fr)); padding: 0; overflow: hidden }
.job-card:hover { border-color: var(--primary) }
.job-card .press-bed { border-radius: 0 }
.job-card > .stack { --gap: 0.7rem; padding: 1.5rem; align-self: center }
.job-card h2 { font-size: 1.5rem }
.job-card h2 a { color: inherit; text-decoration: none }
.job-card .badge { white-space: normal }

/* The title's link covers the whole card. */
.job-card h2 a::after { content: ""; position: absolute; inset: 0 }

.board { --side: 20rem }
