@import "stet/look";

@palette { color: #a8323e; gray: warm }

:root {
  --font-heading: "Iowan Old Style", "Palatino Linotype", Palatino, Georgia, "Liberation Serif", serif;
  --ink: #241d35;
  --night: #101230;
  --dusk: #1d2050;
  --lamp: #ffe3a1;
  --paper: #fdf5e1;
  --faded-ink: #655b6e;
  --annoyance: #e5483c;
  --loyalty: #1fae9c;
  --fear: #f5b21f;
  --whisper: #ffc9ec;
  --durian: #b5d44a;
}

html, body { background: var(--night) }
p, h1, h2, h3 { margin: 0 }
h2 { font-family: var(--font-heading) }
h3 { font: 700 .72rem/1.4 var(--font-sans); letter-spacing: .07em; text-transform: uppercase; color: var(--faded-ink) }

@media (prefers-reduced-motion: reduce) {
  *, ::before, ::after { animation: none !important; transition: none !important }
}

/* The button that moves the story on, and its quieter form. */
.call { flex: none; border: 2px solid var(--ink); border-radius: 10px; background: var(--durian); box-shadow: 0 2px 0 var(--ink); color: var(--ink); font-weight: 700 }
.call:hover, .call.quiet:hover { background: #d3ec78 }
.call.quiet { background: var(--paper) }

dialog { width: min(36rem, 100vw - 1rem); background: var(--paper); color: var(--ink) }
dialog h2 { font-size: 1.6rem }
dialog > p { margin: .3rem 0 1rem }
