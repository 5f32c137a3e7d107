@import "stet/look";

@palette { color: #c23b26; gray: warm }

/* The kitchen has its own lighting, so it looks the same in light and dark mode. */
:root {
  color-scheme: light;
  --font-heading: "Iowan Old Style", "Palatino Linotype", Georgia, "DejaVu Serif", serif;
  --font-ticket: ui-monospace, Menlo, Consolas, "Liberation Mono", monospace;
  --ink: #2b2321;
  --faded: #6a5d54;
  --paper: #fffaec;
  --night: #12302f;
  --tile: #21605b;
  --mustard: #f6c445;
  --red: #c23b26;
  --green: #27733f;
}

body { background: var(--night); color: var(--ink) }

.art {
  display: block;
  overflow: visible;
  fill: none;
  stroke: var(--ink);
  stroke-width: 2.2;
  stroke-linecap: round;
  stroke-linejoin: round;
}
