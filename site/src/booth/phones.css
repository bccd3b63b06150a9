.phones {
  display: grid;
  grid-template-columns: repeat(6, minmax(0, 1fr)) 72px;
  gap: 8px;
}

.phone {
  position: relative;
  display: grid;
  grid-template: auto auto 1fr / 36px minmax(0, 1fr);
  gap: 0 10px;
  align-items: start;
  min-height: 92px;
  padding: 10px 10px 12px;
  overflow: hidden;
  border: 1px solid var(--edge);
  border-radius: 10px;
  background: linear-gradient(#222a3a, #171d2a);
  line-height: 1.25;
  text-align: left;
  white-space: normal;
}

.phone:hover:enabled { border-color: var(--amber) }
.phone:disabled { opacity: 0.45 }
.phone[aria-pressed="true"]:enabled { border-color: var(--green); background: #1a2e2b }

strong { font-size: 0.92rem }
.origin { color: var(--dim); font-size: 0.8rem }
.slip { grid-column: 1 / -1; margin-top: 8px; color: #f0d9ae; font: italic 0.9rem/1.15 var(--serif) }

.lamp {
  grid-row: span 2;
  display: grid;
  place-items: center;
  height: 36px;
  border-radius: 6px;
  background: #39404f;
  color: #1c1405;
  font: 700 1.05rem var(--mono);
}

.phone:enabled .lamp {
  background: var(--amber);
  box-shadow: 0 0 16px #ffb347aa, inset 0 -4px 0 #0003, inset 0 2px 6px #fff9;
  animation: blink 1.6s infinite;
}

.phone:nth-child(2n) .lamp { animation-delay: -0.5s }
.phone:nth-child(3n) .lamp { animation-delay: -1.1s }
.phone.impatient .lamp { animation-duration: 0.7s }

.phone[aria-pressed="true"] .lamp {
  background: var(--green);
  box-shadow: 0 0 16px #6fdca4aa, inset 0 3px 4px #0004;
  animation: none;
}

.patience { position: absolute; bottom: 0; left: 0; height: 3px; background: var(--amber); transition: width 0.5s }
.impatient .patience { background: var(--red) }

.book {
  display: flex;
  flex-direction: column;
  gap: 6px;
  align-items: center;
  justify-content: center;
  padding: 8px 6px 8px 14px;
  border: 1px solid #8c5a3c;
  border-radius: 3px 10px 10px 3px;
  background: linear-gradient(90deg, #3d1a14 7px, #8c5a3c 7px 8px, #63291f 8px);
  color: #f3d9a0;
  font: 700 0.95rem/1.1 var(--serif);
  text-align: center;
  white-space: normal;
}

.book:hover { border-color: var(--amber) }

@keyframes blink {
  55%, 80% { opacity: 0.55 }
}

@media (max-width: 1050px) {
  .phones { grid-template-columns: repeat(3, minmax(0, 1fr)) }
  .book { grid-column: 1 / -1; flex-direction: row; min-height: 44px }
}

@media (max-width: 600px) {
  .phones { grid-template-columns: repeat(2, minmax(0, 1fr)) }
}
