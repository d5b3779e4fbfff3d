@import "stet/look";

@palette { color: #006b35; gray: neutral; buttons: ink }

/* These are the colors of safety signs, which stay distinct when sunlight washes out a screen. */
:root {
  --ink: #111;
  --quiet: #45423b;
  --faint: #b5b0a3;
  --paper: #f6f4ee;
  --go: #006b35;
  --park: #ffd000;
  --stop: #b8121b;
  --running: #0b46b3;
  --damage: #ff8a2b;
  --loss: #6a2391;
  --font-size: 1rem;
  --font-sans: "Helvetica Neue", Helvetica, Arial, sans-serif;
  --font-tags: ui-monospace, Menlo, Consolas, "DejaVu Sans Mono", monospace;
}

@media screen {
  /* Everything is measured in rem, so the whole screen grows with the window. */
  html { font-size: max(87.5%, min(1.17vw, 2.08vh)); }
  body, .page { background: var(--paper); }
}

body { color: var(--ink); font-size: 1rem; }
h1, h2, h3, p, ul, ol, dl, dd { margin: 0; }
ul, ol { padding: 0; list-style: none; }

dialog.paper { width: min(64rem, 100vw - 2rem); max-width: none; }
dialog.paper.wide { width: min(82rem, 100vw - 2rem); }
dialog.paper h2 { font-size: 1.7rem; font-weight: 900; }
