@import "stet/look";

@palette { color: #c23b26; gray: warm }

/* The kitchen has its own lighting, so it looks the same in light and dark mode. */
:root {
  color-scheme: light;
  --font-heading: "Iowan Old Style", "Palatino Linotype", Georgia, "DejaVu Serif", serif;
  --font-ticket: ui-monospace, Menlo, Consolas, "Liberation Mono", monospace;
  --ink: #2b2321;
  --faded: #6a5d54;
  --paper: #fffaec;
  --night: #12302f;
  --tile: #21605b;
  --mustard: #f6c445;
  --red: #c23b26;
  --green: #27733f;
  --apron: #1f5fa8;
  --nuts: #ffa463;
  --fish: #6fd6ff;
  --egg: #f4ee5e;
}

.wall {
  min-height: 100dvh;
  background:
    linear-gradient(#0002 2px, transparent 0) 0 0 / 88px 44px,
    linear-gradient(90deg, #0002 2px, transparent 0) 0 0 / 88px 44px,
    radial-gradient(circle at 50% 15%, var(--tile), var(--night));
  color: var(--ink);
}

.art {
  display: block;
  overflow: visible;
  fill: none;
  stroke: var(--ink);
  stroke-width: 2.2;
  stroke-linecap: round;
  stroke-linejoin: round;
}

.trace { padding: .1em .4em; border: 1.5px solid var(--ink); border-radius: .35em; background: var(--trace); color: var(--ink); white-space: nowrap }
.trace-nuts { --trace: var(--nuts) }
.trace-fish { --trace: var(--fish) }
.trace-egg { --trace: var(--egg) }

dialog.sheet-of-paper { width: min(54rem, 100vw - 1rem); max-width: none; padding: 1.2rem 1.2rem 0; border: 3px solid var(--ink); background: var(--paper); color: var(--ink) }
dialog.sheet-of-paper > footer { position: sticky; bottom: 0; z-index: 3; display: flex; align-items: center; justify-content: space-between; margin: 0; padding: .9rem 0; background: var(--paper); color: var(--faded) }

.grade-a { --grade: #1f5fa8 }
.grade-b { --grade: var(--green) }
.grade-c { --grade: #a86200 }
.grade-d, .grade-f { --grade: var(--red) }

.pop { animation: pop .25s ease-out }

@keyframes unroll { from { clip-path: inset(0 0 100%) } to { clip-path: inset(0) } }
@keyframes pop { from { scale: 1.5; opacity: .3 } }

@media (prefers-reduced-motion: reduce) {
  *, ::before, ::after { animation: none !important; transition: none !important }
}
