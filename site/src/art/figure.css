.figure { fill: none; stroke: var(--ink); stroke-width: 2.5; stroke-linecap: round; stroke-linejoin: round }

.you       { --skin: #e2a878; --hair: #4a2c1d; --coat: #f4c63d; --trim: #2a9d8f }
.mina      { --skin: #f6d3ae; --hair: #2b2a44; --coat: #ef8a9b; --trim: #fbd0d6 }
.otto      { --skin: #f5c5a8; --hair: #f2f0ea; --coat: #8f6b45; --trim: #cf3f3f }
.priya     { --skin: #bd8055; --hair: #2e1e22; --coat: #3f6f8f; --trim: #f08a3c }
.anjali    { --skin: #bd8055; --hair: #2e1e22; --coat: #8a4fa8; --trim: #f2b441 }
.bruno     { --skin: #eab08c; --hair: #c1692f; --coat: #f3efe4; --trim: #2f5b9c }
.edith     { --skin: #96613f; --hair: #d5d3dc; --coat: #4f9a6e; --trim: #b2456e }
.tall      { --skin: #f7cfb0; --hair: #5b3b22; --coat: #c9a56b; --trim: #a07c47 }
.lena      { --skin: #fadbc4; --hair: #d9532f; --coat: #5d83c4; --trim: #ffffff }
.yusuf     { --skin: #cf9a6b; --hair: #33262a; --coat: #56617f; --trim: #d94f45 }
.conductor { --skin: #dea583; --hair: #4d4a55; --coat: #27386e; --trim: #8a5a33 }

.skin { fill: var(--skin) }
.hair { fill: var(--hair) }
.coat { fill: var(--coat) }
.trim { fill: var(--trim) }
.white { fill: #fffdf7 }
.gold { fill: #ffd45e }
.dark { fill: var(--ink) }
.cold { fill: #e0665a }
.mouth { fill: #7c2431 }
.fine { stroke-width: 1.6 }
.shades { fill: #241d35d0 }
.pupil { fill: var(--ink); stroke: none }
.blush { fill: #e8574a38; stroke: none }
.sweat { fill: #a9e0f7; stroke-width: 1.4 }
.stripes { stroke: var(--trim); stroke-width: 6 }
.pearls { stroke: #fffdf7; stroke-width: 6; stroke-dasharray: 0 7 }

[data-mood=queasy] .blush { fill: #7db03c99 }
[data-mood=cross] .blush, [data-mood=shouting] .blush { fill: #e8352a88 }

.eyes { animation: blink 5.3s infinite }
.mina .eyes, .edith .eyes, .bruno .eyes { animation-duration: 4.1s }
.otto .eyes, .lena .eyes, .tall .eyes { animation-duration: 6.7s }
@keyframes blink { 0%, 96%, 100% { transform: none } 98% { transform: scaleY(.1) } }

.portrait { flex: none; width: var(--portrait, 2.5rem); height: var(--portrait, 2.5rem); border-radius: 50%; background: var(--lamp) }
