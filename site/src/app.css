/* On a short screen the page narrows, so that the dialogue under the bus stays in sight. */
.page { max-width: clamp(70rem, 165dvh, 96rem); margin: 0 auto; padding: .5rem 1rem 1rem; background: none; color: var(--paper) }

.masthead { display: flex; flex-wrap: wrap; align-items: center; justify-content: space-between; gap: .25rem 1rem; margin-bottom: .5rem }
h1 { font-size: clamp(1.25rem, 4.5vw, 1.7rem); font-style: italic; color: var(--lamp) }
.tools { display: flex; flex-wrap: wrap; gap: .35rem }
.tools button { padding-inline: .6rem; border-color: #3a3e7a; background: var(--dusk); color: var(--paper) }
.tools button:hover { background: #33386f }
.tools button:focus-visible { outline-color: var(--lamp) }
/* A reload goes back to where you'd scrolled, and the notice has to be seen from there. */
.alert { position: sticky; top: 0; z-index: 2; margin-bottom: .6rem; border: 2px solid var(--ink); background: var(--fear); color: var(--ink); font-weight: 700 }
main { outline: none }

.road { display: grid; grid-template-columns: minmax(0, 1fr) 27rem; align-items: start; gap: 1rem }
.scene { display: grid; align-content: start; gap: .6rem }
.sheet { display: grid; gap: .6rem; padding: .9rem 1rem 1rem; border-radius: 14px; background: var(--paper); color: var(--ink); font-size: .9rem; line-height: 1.35 }

.waiting { padding: 25dvh 0; font: italic 1.4rem var(--font-heading); color: var(--lamp); text-align: center }
.onward { display: flex; flex-wrap: wrap; justify-content: center; gap: .6rem }

@media (width < 62rem) {
  .page { padding-inline: .5rem }
  .road { grid-template-columns: minmax(0, 1fr) }
}

/* The scene stays in sight beside a long card. It's held by its foot, so that if it's taller than the
   window it gives up its top, and not the dialogue. A low window has to scroll to any part of it. */
@media (width >= 62rem) and (height >= 32rem) {
  .scene { position: sticky; bottom: .5rem; align-self: end; min-height: min(100%, 100dvh - 1rem) }
}
