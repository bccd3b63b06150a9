@import "stet/look";

@palette { color: #d98a1f; gray: cool }

:root {
  --serif: "Iowan Old Style", "Palatino Linotype", Georgia, "Liberation Serif", serif;
  --mono: ui-monospace, Menlo, Consolas, "Liberation Mono", monospace;
  --font-heading: var(--serif);
  --font-size: 15px;
}

/* These are the colors of the night. */
body {
  --panel: #161c29;
  --edge: #313b50;
  --dim: #9aa7bf;
  --amber: #ffb347;
  --green: #6fdca4;
  --red: #ff7565;

  background: #0b0f19;
}

h1, h2, h3, p, ul, ol, dl, dd, figure { margin: 0 }
h2 { font-family: var(--serif) }
.booth { --background: #0b0f19; --secondary: #283146; --popover: var(--panel); --muted-foreground: var(--dim) }

.panel { padding: 14px 16px; border: 1px solid var(--edge); border-radius: 12px; background: var(--panel) }
.eyebrow { color: var(--dim); font: 700 0.72rem/1.6 var(--mono); letter-spacing: 0.1em; text-transform: uppercase }

/* Warm fates get warm colors. */
.fate-warm_at_home { --tone: #e9a820 }
.fate-in_shelter { --tone: #e2621b }
.fate-with_neighbors { --tone: #c2336b }
.fate-in_cold_house { --tone: #4a97d9 }
.fate-on_the_ice { --tone: #232f7a }

/* While a broadcast is being followed, these take the place of the fates' colors. */
.by-radio { --tone: #0f8a5f }
.by-neighbor { --tone: #9a4fd6 }
.unaware { --tone: #b9bdc7 }

.swatch::before { content: ""; display: inline-block; width: 10px; height: 10px; margin-right: 6px; border-radius: 50%; background: var(--tone) }

/* A list of timed entries beside the dawn map, each of which is a button. */
.entries { flex: 1; min-height: 0; margin-inline: -8px; padding: 0; overflow-y: auto; list-style: none; scrollbar-width: thin }
.entries li { margin: 0 }
.entries button { display: grid; grid-template-columns: 4.4rem 1fr; gap: 0 6px; align-items: baseline; width: 100%; padding: 5px 8px; border-radius: 6px; font-size: 0.92rem; line-height: 1.3; text-align: left; white-space: normal }
.entries button:hover, .entries [aria-pressed="true"] { background: #fbe9cf }
.entries time { color: var(--dim); font: 0.8rem var(--mono) }
.entries .to-come { opacity: 0.45 }

@keyframes appear {
  from { opacity: 0; translate: 0 6px }
}

@media (prefers-reduced-motion: reduce) {
  * { animation: none !important; transition: none !important }
}
