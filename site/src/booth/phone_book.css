/* The pages are the notepad's yellow, inside the cover that lies beside the phones. */
.phone-book {
  --ink: #2c2510;
  --faded: #5c5029;
  --rule: #c9b97e;
  --muted-foreground: var(--faded);

  display: flex;
  flex-direction: column;
  gap: 10px;
  width: min(1080px, 100vw - 16px);
  max-width: none;
  height: min(840px, 100dvh - 16px);
  max-height: none;
  margin: auto;
  padding: 14px 22px 10px;
  overflow: hidden;
  border: 7px solid #63291f;
  border-radius: 10px;
  background: #efe2ad;
  color: var(--ink);
  color-scheme: light;
}

.phone-book > :global(*) { margin: 0 }
header { display: flex; flex-wrap: nowrap; gap: 12px; align-items: start; justify-content: space-between }
h2 { font-size: 1.45rem; line-height: 1.15 }
hgroup p, .keys { color: var(--faded); font-size: 0.85rem }
header button { flex: none; width: 44px; height: 44px; padding: 0; background: var(--ink); color: #efe2ad }

.phone-book :global(input) { flex: none; width: 100%; height: 40px; border: 1px solid var(--faded); background: #fbf5d9; color: var(--ink); font-size: 16px }
.phone-book :global(input::placeholder) { color: var(--faded) }
.phone-book :global(input:focus-visible), header button:focus-visible { outline: 2px solid #63291f; outline-offset: 1px }

/* Each column has room for three neighborhoods, of a heading and six houses. */
.phone-book :global([role="listbox"]) {
  display: grid;
  flex: 1;
  grid-auto-flow: column;
  grid-template: repeat(21, max-content) / repeat(3, minmax(0, 1fr));
  gap: 0 26px;
  align-content: start;
  min-height: 0;
  max-height: none;
  margin: 0;
  padding: 0;
  overflow-y: auto;
  border: 0;
  border-radius: 0;
  background: none;
  box-shadow: none;
  scroll-padding-top: 32px;
  scrollbar-width: thin;
}

.phone-book :global(.listing) {
  display: flex;
  flex-wrap: wrap;
  gap: 0 8px;
  align-content: center;
  align-items: baseline;
  justify-content: space-between;
  min-height: 0;
  padding: 2px 6px;
  border-bottom: 1px dotted var(--rule);
  border-radius: 0;
  color: var(--ink);
  line-height: 1.25;
  cursor: pointer;
}

.phone-book :global(.listing:hover) { background: #f7eec6 }
.phone-book :global(.listing[aria-selected="true"]) { background: #fffbe6; box-shadow: inset 0 0 0 2px #63291f }

.area { margin-top: 8px; padding: 2px 6px; border-bottom: 2px solid var(--ink); color: var(--ink); font: 700 0.78rem/1.5 var(--mono); letter-spacing: 0.1em; text-transform: uppercase }
.name { font: 1.02rem/1.25 var(--serif) }
.mark { color: #1a5c3e; font-size: 0.78rem; font-weight: 700 }
.mark.alone { color: #93271c }
.penciled { flex-basis: 100%; color: #27448c; font: italic 0.9rem/1.25 var(--serif) }

@media (max-width: 900px) {
  .phone-book { padding: 10px; border-width: 4px }
  h2 { font-size: 1.1rem }
  .phone-book :global([role="listbox"]) { grid-auto-flow: row; grid-auto-rows: max-content; grid-template: none / minmax(0, 1fr) }
  .phone-book :global(.listing) { min-height: 44px }
}
