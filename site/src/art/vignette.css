svg { display: block; width: 100%; overflow: visible }
.burst { fill: #ffd45e }
.window { fill: #6168ad; stroke: var(--ink); stroke-width: 2.5 }
.whiff { fill: none; stroke: #79a821; stroke-width: 3; stroke-linecap: round }
.jab { stroke: var(--ink); stroke-width: 3; stroke-linecap: round }
