.route { display: flex; align-items: center; gap: .25rem 1.5rem }
ol { display: flex; flex: 1; margin: 0; padding: 0; list-style: none }

/* Each stop is at the end of its own stretch of road. */
li { position: relative; flex: 1; padding-top: 1.05rem; color: #a9abd6; font-size: .8rem; text-align: end; white-space: nowrap }
li::before { content: ""; position: absolute; inset: .4rem 0 auto; border-top: 3px dotted #4a4e8c }
li::after { content: ""; position: absolute; top: .05rem; right: 0; width: .9rem; height: .9rem; border: 3px solid #7377b5; border-radius: 50%; background: var(--night) }
li.passed::before { border-top: 3px solid var(--lamp) }
li.passed::after { border-color: var(--lamp); background: var(--lamp) }
li[aria-current] { color: var(--lamp); font-weight: 700 }
li[aria-current]::before, li[aria-current]::after { border-color: var(--lamp) }

.moves { display: flex; align-items: center; gap: .3rem; font-weight: 700; white-space: nowrap }
.moves span { min-width: 6rem; margin-left: .2rem }
.moves i { width: 1.15rem; height: .95rem; border: 2px solid var(--durian); border-radius: 7px 7px 7px 1px; background: var(--durian); transition: .3s }
.moves i.spent { border-color: #4a4e8c; background: none }

@media (width < 36rem) {
  .route { flex-direction: column; align-items: stretch }
  li { font-size: .72rem }
  .moves { justify-content: center }
}
