.yarn { --thickness: 3.5px; stroke-linecap: round; stroke-linejoin: round; transition: opacity .2s }
.yarn.faint:not(.about_to_tell) { opacity: .3 }
.yarn.about_to_tell { --thickness: 5px; color: var(--annoyance) }
.yarn.afraid { color: var(--fear) }
.yarn.loyal { color: var(--loyalty) }
.yarn.unbothered { --thickness: 1.5px; color: #d9d4e6 }
.outline { fill: none; stroke: var(--ink); stroke-width: calc(var(--thickness) + 2.5px) }
.wool { fill: none; stroke: currentColor; stroke-width: var(--thickness) }
.about_to_tell .wool { stroke-dasharray: 12 8; animation: pull .8s linear infinite }
.knot { fill: currentColor; stroke: var(--ink); stroke-width: 2 }

@keyframes pull { to { stroke-dashoffset: -40 } }
