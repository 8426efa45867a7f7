section { --portrait: 2.2rem; display: grid; align-content: start; gap: .4rem; min-height: 5rem; scroll-margin: .5rem }
.line { display: flex; align-items: center; gap: .6rem; scroll-margin: .5rem; animation: speak .3s backwards }
.speech { padding: .35rem .8rem; border-radius: 14px 14px 14px 3px; background: var(--paper); color: var(--ink); font-size: .95rem }
.hint { background: var(--durian) }
.narration { font: italic 1.1rem/1.35 var(--font-heading); color: var(--lamp) }

@keyframes speak { from { opacity: 0; transform: translateY(6px) } }
