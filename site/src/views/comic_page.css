.comic { display: grid; gap: .9rem; padding: 1rem clamp(.6rem, 2vw, 1.5rem) 1.5rem; border-radius: 14px; background: var(--paper); color: var(--ink) }
h2 { font-size: 1.6rem; font-style: italic; text-align: center; outline: none }

ol { display: flex; flex-wrap: wrap; justify-content: center; gap: .9rem; margin: 0; padding: 0; list-style: none }
.frame { display: flex; flex: 1 1 16rem; flex-direction: column; max-width: 23rem; border: 3px solid var(--ink); border-radius: 3px; overflow: hidden; animation: appear .35s backwards }
.frame.outburst { rotate: -.8deg }
.frame.outburst:nth-child(odd) { rotate: .8deg }

/* The dots are a printer's halftone. */
.drawing {
  --tint: var(--lamp);
  display: flex;
  flex: 1;
  flex-direction: column;
  justify-content: end;
  gap: .5rem;
  padding-top: .7rem;
  overflow: hidden;
  background: radial-gradient(#241d3514 1.2px, transparent 1.6px) 0 0 / 7px 7px, var(--tint);
}
.outburst .drawing { --tint: #f2705e }
.outburst:nth-child(3n) .drawing { --tint: #c77fd1 }
.outburst:nth-child(3n + 1) .drawing { --tint: #f59a4a }
.held_tongue .drawing { --tint: #bfe3df }

.bubble {
  position: relative;
  z-index: 1;
  align-self: start;
  max-width: 84%;
  margin-inline: .7rem;
  padding: .45rem .8rem;
  border: 2.5px solid var(--ink);
  border-radius: 18px;
  background: white;
  font: 700 .95rem/1.2 "Comic Neue", "Chalkboard SE", "Comic Sans MS", var(--font-sans);
}
.bubble::after {
  content: "";
  position: absolute;
  bottom: -9px;
  left: 3.2rem;
  width: 13px;
  height: 13px;
  border: solid var(--ink);
  border-width: 0 2.5px 2.5px 0;
  background: white;
  transform: rotate(45deg);
}
.reply { align-self: end; max-width: 62%; font-size: .84rem; font-weight: 400 }
.reply::after { left: auto; right: 3rem }
.held_tongue .bubble { border-style: dashed; border-radius: 28px; font-style: italic; font-weight: 400 }
.held_tongue .bubble::after { bottom: -17px; border-width: 2px; border-radius: 50% }

.caption { display: flex; align-items: center; min-height: 3rem; padding: .3rem .6rem; border-top: 2.5px solid var(--ink); background: #fffdf7; font-size: .84rem; line-height: 1.25 }
.source { padding: .25rem .6rem; border-bottom: 2.5px solid var(--ink); background: var(--whisper); font-size: .84rem; font-style: italic }
.afterward { display: grid; gap: .9rem; animation: appear .35s backwards }

/* A button mustn't be pressed unseen. It has no size to click on until it appears, and tabbing to it
   shows the whole comic at once. The class comes a moment later, and keeps it shown. */
@keyframes appear { from { opacity: 0; scale: 0 } 1% { opacity: 0; scale: .9 } }
:is(.comic:has(.afterward:focus-within), .all-shown) :is(.frame, .afterward) { animation-delay: 0s !important }
