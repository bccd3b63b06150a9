/* The papers scroll within the height of the desk beside them. */
.papers { display: flex; flex-direction: column; gap: 12px; contain: size }
section { padding: 10px 14px; overflow-y: auto; font-size: 0.88rem; line-height: 1.3; scrollbar-width: thin }
p, small, s { color: var(--dim) }

.air-log { flex: 1 }
.notepad { --dim: #655830; --edge: #c9b97e; max-height: 45%; background: #efe2ad; color: #2c2510 }
.notepad button { background: #2c2510; color: #efe2ad }

ul { padding: 0 }
li { display: grid; grid-template-columns: 1fr auto; gap: 0 8px; margin: 0; padding: 6px 0; border-top: 1px solid var(--edge); animation: appear 0.4s }
li > * { grid-column: 1 }
li > button { grid-area: 1 / 2 / 3; align-self: center }
li .row { --gap: 6px; margin-top: 4px }
li .row button { padding-inline: 6px }
time { white-space: nowrap }

@media (max-width: 1050px) {
  .papers { contain: none }
  .air-log, .notepad { flex: none; max-height: 300px }
}
