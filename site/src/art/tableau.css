svg { display: block; width: 100% }
.far-road { fill: none; stroke: #4a4e8c; stroke-width: 9; stroke-linecap: round }
.far-bus { stroke: var(--ink); stroke-width: 2 }
.glow { fill: #ffd45e; opacity: .22; filter: blur(24px) }
.blanket { fill: #d94f45; stroke: var(--ink); stroke-width: 3; stroke-linejoin: round }
.check { stroke: #fffdf7; stroke-width: 13; stroke-dasharray: 26 22; opacity: .55 }
.wall { fill: #b9705a; stroke: var(--ink); stroke-width: 3 }
.signboard { fill: #27386e; stroke: var(--ink); stroke-width: 3 }
.signboard text { fill: #fffdf7; stroke: none; font: bold 28px var(--font-sans); letter-spacing: 4px; text-anchor: middle }
