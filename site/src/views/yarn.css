.yarn { stroke-linecap: round; stroke-linejoin: round; transition: opacity .2s }
.yarn.faint { opacity: .3 }
.yarn.about_to_tell { color: var(--annoyance) }
.yarn.afraid { color: var(--fear) }
.yarn.loyal { color: var(--loyalty) }
.yarn.unbothered { color: #d9d4e6 }
.outline { fill: none; stroke: var(--ink); stroke-width: 8 }
.wool { fill: none; stroke: currentColor; stroke-width: 4.5 }
.about_to_tell .wool { stroke-dasharray: 12 8; animation: pull .8s linear infinite }
.knot { fill: currentColor; stroke: var(--ink); stroke-width: 2 }

@keyframes pull { to { stroke-dashoffset: -40 } }
