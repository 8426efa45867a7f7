@import "stet/look";

@palette { color: #a8323e; gray: warm }

:root {
  --font-heading: "Iowan Old Style", "Palatino Linotype", Palatino, Georgia, "Liberation Serif", serif;
  --ink: #241d35;
  --night: #101230;
  --dusk: #1d2050;
  --lamp: #ffe3a1;
  --paper: #fdf5e1;
  --faded-ink: #655b6e;
  --annoyance: #e5483c;
  --loyalty: #1fae9c;
  --fear: #f5b21f;
  --durian: #b5d44a;
}

body { background: var(--night) }

@media (prefers-reduced-motion: reduce) {
  *, ::before, ::after { animation: none !important; transition: none !important }
}
