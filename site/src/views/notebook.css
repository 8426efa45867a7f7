header { --prop: 3.6rem; display: flex; align-items: center; gap: .75rem }
h2 { font-size: 1.5rem; line-height: 1.1 }
section { display: grid; gap: .3rem; padding-top: .6rem; border-top: 1.5px dashed #ddd0b4 }
ul { display: grid; gap: .15rem; margin: 0; padding: 0; list-style: none }
.premise { font-style: italic; color: var(--faded-ink) }

.example { --balance-width: 9.6rem; display: flex; align-items: center; gap: .75rem }
.annoyance { color: #b3261e }
.loyalty { color: #0b7568 }
.fear { color: #8f6200 }

.threads { grid-template-columns: 1fr 1fr }
.threads li::before { content: ""; display: inline-block; width: 1.8rem; height: .5rem; margin-right: .5rem; border: 1.5px solid var(--ink); border-radius: 4px }
.about_to_tell::before { background: repeating-linear-gradient(90deg, var(--annoyance) 0 7px, var(--ink) 0 10px) }
.afraid::before { background: var(--fear) }
.loyal::before { background: var(--loyalty) }
.unbothered::before { background: #d9d4e6 }

.secrets li { --prop: 1.8rem; display: flex; align-items: center; gap: .5rem }
