.booth { display: grid; gap: 12px; align-content: start; min-height: 100dvh; padding: 12px max(16px, 50vw - 720px); background: var(--background) }

header {
  position: relative;
  display: grid;
  grid-template-columns: 1fr auto 1fr;
  align-items: start;
  height: 150px;
  padding: 14px 20px;
  overflow: hidden;
  border: 1px solid var(--edge);
  border-radius: 12px;
  isolation: isolate;
}

h1 { color: #f7ecd6; font-size: 1.7rem; line-height: 1.1 }

.sign {
  padding: 3px 16px;
  border: 2px solid #4d2c33;
  border-radius: 6px;
  background: #21151c;
  color: #6b3b40;
  font-weight: 800;
  letter-spacing: 0.2em;
  transition: all 0.3s;
}

.sign.lit { border-color: #ffb1a5; background: #d63a2b; box-shadow: 0 0 40px 8px #ff5b4a88; color: white }

.clock { display: grid; justify-items: end }
time { color: var(--amber); font: 700 1.8rem/1.1 var(--mono); text-shadow: 0 0 14px #ffb34788; white-space: nowrap }
.clock small { color: #c9d4e8 }

.console { display: grid; grid-template-columns: minmax(0, 11fr) minmax(0, 9fr) minmax(0, 5fr); gap: 12px; min-height: clamp(400px, 100dvh - 335px, 560px) }

footer { display: flex; flex-wrap: wrap; gap: 4px; align-items: center; color: var(--dim); font-size: 0.85rem }
footer span { margin-right: auto }

@media (max-width: 1050px) {
  .console { grid-template-columns: minmax(0, 1fr) }
}

@media (max-width: 600px) {
  .booth { padding: 8px }
  header { grid-template-columns: 1fr auto; height: 120px; padding: 10px 12px }
  h1, time { font-size: 1.2rem }
  hgroup .eyebrow { font-size: 0.6rem; letter-spacing: 0.04em }
  .sign { display: none }
}
