h2 { outline: none }
dl { display: grid; grid-template-columns: auto 1fr; gap: .5rem 1rem; margin: 0 }
dt { font: inherit; font-weight: 700; color: var(--ink) }
dd { margin: 0 }

@media (width < 30rem) {
  dl { grid-template-columns: 1fr; gap: 0 }
  dd { margin-bottom: .5rem }
}
