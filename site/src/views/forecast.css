.forecast { display: flex; align-items: center; justify-content: space-between; gap: .75rem; padding: .4rem .4rem .4rem .9rem; border-radius: 12px; background: var(--dusk); color: #a8eadf; line-height: 1.25 }
/* A scroll ends on a whole pixel, which could otherwise clip these. */
.forecast, .forecast span { scroll-margin: 1px }
/* The amber is light and the red is dark, so that they differ by more than their hue. */
.forecast.fuss { background: #f7c95c; color: var(--ink) }
.forecast.picnic { background: #8c1f2f; color: #fff0ec }

@media (width < 36rem) {
  .forecast { font-size: .88rem }

  /* A chain gets the whole width, and its button stays on the screen while you scroll through it. */
  .forecast:not(.silence) { flex-direction: column; align-items: stretch; gap: .5rem; padding: .6rem .75rem; line-height: 1.35 }
  .forecast:not(.silence) .call { position: sticky; bottom: 0 }
}
