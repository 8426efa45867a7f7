.balance { display: block; width: var(--balance-width, 6rem); aspect-ratio: 4; overflow: visible }
.annoyance { fill: var(--annoyance) }
.loyalty { fill: var(--loyalty) }
.fear { fill: var(--fear) }
.unfilled { fill: currentColor; opacity: .3 }
