.sky { fill: #191b45 }
.star { fill: #fff6d8; opacity: .75 }
.hills { fill: #232a5c; animation: hills-pass 24s linear infinite }
.road { fill: #131329 }
.road-line { stroke: #6f6d92; stroke-width: 5; stroke-dasharray: 60 60; animation: road-passes .5s linear infinite }

.coach { stroke: var(--ink); stroke-width: 4; stroke-linejoin: round; stroke-linecap: round }
.paint { fill: #a8323e }
.shine { stroke: #d2606a; stroke-width: 5 }
.band { fill: #f6e3b4; stroke-width: 2.5 }
.glass { fill: #33386f }
.glass.lit { fill: var(--lamp) }
.beam { fill: #ffe9a63a; stroke: none }
.sign { fill: #fffdf7; stroke-width: 3 }
.ban { fill: none; stroke: #d8322f; stroke-width: 7 }
.blind { fill: var(--ink) }
.route { fill: #ffc94a; stroke: none; font: bold 26px var(--font-sans); text-anchor: middle; letter-spacing: 4px }
.headlamp { fill: #fff3bd }
.tail-lamp { fill: #ff7a59 }
.tire { fill: #2c2840 }
.hub { fill: #cfcadb; animation: wheel-turns .9s linear infinite }

@keyframes hills-pass { from { transform: translateX(-1000px) } }
@keyframes road-passes { to { stroke-dashoffset: -120 } }
@keyframes wheel-turns { to { transform: rotate(-360deg) } }
