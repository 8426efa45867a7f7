.finale { width: 100%; max-width: 62rem; margin-inline: auto; border: 3px solid var(--ink); border-radius: 3px; background: #fffdf7 }
header { display: grid; gap: .2rem; padding: .9rem 1rem 0; border-top: 3px solid var(--ink); text-align: center }
h2 { font-size: 1.9rem }
.fates { display: flex; flex-wrap: wrap; justify-content: center; gap: .5rem 1.5rem; margin: 0; padding: 1rem; list-style: none }
.fates li { display: flex; flex: 0 1 27rem; align-items: center; gap: .6rem; font-size: .9rem; line-height: 1.3 }
.fates li:only-child { flex-basis: auto }
