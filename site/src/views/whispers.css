path { fill: var(--whisper); stroke: var(--ink); stroke-width: 2.5; stroke-linecap: round; stroke-linejoin: round }
text { fill: var(--ink); font: italic 800 18px var(--font-sans); text-anchor: middle }
.hushed path { fill: #e4e0ea }
.hushed text { fill: var(--faded-ink) }
.strike { stroke-width: 4 }
.dots { stroke-width: 4.5 }
.icon { flex: none; width: 2.4rem }
