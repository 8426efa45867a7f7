.prop { fill: none; stroke: var(--ink); stroke-width: 2; stroke-linecap: round; stroke-linejoin: round }
.dark { fill: var(--ink) }
.prop-icon { flex: none; width: var(--prop, 2.4rem); height: var(--prop, 2.4rem) }
