.sheet { display: block; width: 100%; max-height: 70vh; overflow: visible }
.paper { fill: var(--paper); filter: drop-shadow(0 1px 1px #0004) drop-shadow(0 4px 7px #0002) }

.shade-white { --paper: #fdfdfb }
.shade-cream { --paper: #fbf1d6 }
.shade-gray { --paper: #dcdad5 }
.shade-kraft { --paper: #d3b386 }
.shade-blush { --paper: #f6dad3 }
.shade-sky { --paper: #d8e8f0 }

.grain line { stroke: #5a431c14; vector-effect: non-scaling-stroke }
.spare { fill: #ffffff4d; stroke: #a63a24; stroke-dasharray: 5 4; vector-effect: non-scaling-stroke }
.rule { fill: none; stroke-width: 1; opacity: 0.75 }
.bleed { opacity: 0.3 }

.tag circle { fill: #fffaf0; stroke: #2b2724; stroke-width: 0.7 }
.tag text { fill: #2b2724; font-weight: 700; text-anchor: middle; dominant-baseline: central }
