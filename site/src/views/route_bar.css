.route { display: flex; align-items: center; gap: .25rem 1.5rem }
ol { display: flex; flex: 1; margin: 0; padding: 0; list-style: none }

/* Each stop is at the end of its own stretch of road. */
li { position: relative; flex: 1; padding-top: 1.05rem; color: #a9abd6; font-size: .8rem; text-align: end; white-space: nowrap }
li::before { content: ""; position: absolute; inset: .4rem 0 auto; border-top: 3px dotted #4a4e8c }
li::after { content: ""; position: absolute; top: .05rem; right: 0; width: .9rem; height: .9rem; border: 3px solid #7377b5; border-radius: 50%; background: var(--night) }
li.passed::before { border-top: 3px solid var(--lamp) }
li.passed::after { border-color: var(--lamp); background: var(--lamp) }
li[aria-current] { color: var(--lamp); font-weight: 700 }
li[aria-current]::before, li[aria-current]::after { border-color: var(--lamp) }

.moves { display: flex; align-items: center; gap: .3rem; font-weight: 700; white-space: nowrap }
.moves span { min-width: 6rem; margin-left: .2rem }
.moves i { width: 1.15rem; height: .95rem; border: 2px solid var(--durian); border-radius: 7px 7px 7px 1px; background: var(--durian); transition: .3s }
.moves i.spent { border-color: #4a4e8c; background: none }

.forecast { display: flex; align-items: center; justify-content: space-between; gap: .75rem; padding: .4rem .4rem .4rem .9rem; border-radius: 12px; background: var(--dusk); color: #a8eadf; line-height: 1.25 }
/* A scroll ends on a whole pixel, which could otherwise clip these. */
.forecast, .forecast span { scroll-margin: 1px }
/* The amber is light and the red is dark, so that they differ by more than their hue. */
.forecast.fuss { background: #f7c95c; color: var(--ink) }
.forecast.picnic { background: #8c1f2f; color: #fff0ec }

@media (width < 36rem) {
  .route { flex-direction: column; align-items: stretch }
  li { font-size: .72rem }
  .moves { justify-content: center }
  .forecast { font-size: .88rem }

  /* A chain gets the whole width, and its button stays on the screen while you scroll through it. */
  .forecast:not(.silence) { flex-direction: column; align-items: stretch; gap: .5rem; padding: .6rem .75rem; line-height: 1.35 }
  .forecast:not(.silence) .call { position: sticky; bottom: 0 }
}
