h2 { outline: none }
ul { display: grid; margin: 0; padding: 0; list-style: none }
.departure { display: flex; align-items: center; justify-content: space-between; gap: 1rem; padding: .6rem 0; border-top: 1.5px dashed #ddd0b4 }
h3 { font: 700 1.15rem var(--font-heading); letter-spacing: 0; text-transform: none; color: var(--ink) }
p { font-size: .88rem; color: var(--faded-ink) }

.honors { display: flex; flex-wrap: wrap; gap: .4rem }
.honor { margin-top: .25rem; padding: 0 .4rem; border: 2px solid; border-radius: 4px; rotate: -2deg; color: #27386e; font-size: .78rem; font-weight: 700 }
.silent { rotate: 1.5deg; color: #0b7568 }
.picnic { color: #b3261e }
