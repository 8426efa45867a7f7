header { --portrait: 3.6rem; display: flex; align-items: center; gap: .75rem }
h2 { font-size: 1.5rem; line-height: 1.1 }
h2 small { margin-left: .5rem; font: .8rem var(--font-sans); color: var(--faded-ink) }
.impression { font-style: italic; color: var(--faded-ink) }

.secret { display: flex; align-items: center; gap: .6rem; padding: .4rem .6rem; border-radius: 8px; background: var(--lamp) }
.secret.unknown { background: none; border: 1.5px dashed #b9ab92; color: var(--faded-ink) }

.talker { display: flex; align-items: center; gap: .6rem; padding: .3rem .6rem; border-radius: 8px; background: #fbe3ea }
.whisper { font-size: .8rem }

.stances { display: grid; gap: .35rem; margin: 0; padding: 0; list-style: none }
.stance { display: grid; gap: .1rem; padding: .1rem 0 .1rem .6rem; border-left: 3px solid #ddd0b4 }
.stance.alarming { border-color: var(--annoyance) }
.words { font-weight: 600 }
.alarming .words, .caution { color: #b3261e }
.weighing { --balance-width: 7.6rem; display: flex; align-items: center; gap: .6rem }
.figures { display: grid; font-size: .78rem; line-height: .95rem; color: var(--faded-ink) }
.grudges { font-size: .78rem; color: var(--faded-ink) }
.grudges span { white-space: nowrap }
.promise { color: #0b7568 }
.smell, .caution, .promise, .unmet { font-size: .8rem }
.smell, .unmet { color: var(--faded-ink) }
.smell b { display: inline-block; min-width: 1.2rem; border-radius: 4px; background: #e9e6c4; text-align: center; font-weight: 400 }
.smell b.now { background: var(--durian); color: var(--ink); font-weight: 700 }

.spent { padding: .3rem; border-radius: 8px; background: #eee3c8; text-align: center }
.offers { display: grid; grid-template-columns: repeat(auto-fit, minmax(6.6rem, 1fr)); gap: .3rem .4rem; scroll-margin: .5rem }
.offers h3 { grid-column: 1 / -1 }
.offer {
  display: flex;
  flex-direction: column;
  align-items: start;
  justify-content: start;
  gap: .1rem;
  padding: .4rem .45rem;
  border: 2px solid var(--ink);
  border-radius: 8px;
  background: white;
  box-shadow: 0 2px 0 var(--ink);
  color: var(--ink);
  text-align: start;
  white-space: normal;
  line-height: 1.15;
  cursor: pointer;
}
.offer b { font-size: .84rem }
.offer small { font-size: .74rem; color: var(--faded-ink) }
.offer:hover { background: #eef7c8 }
.offer.hinted { background: var(--durian) }
.offer.hinted small { color: var(--ink) }
.offer[aria-disabled=true] { border-color: #ddd0b4; background: none; box-shadow: none; color: var(--faded-ink); opacity: 1; cursor: not-allowed }
