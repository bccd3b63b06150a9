.dawn {
  --panel: #fffdf9;
  --background: var(--panel);
  --edge: #ddd5cb;
  --dim: #5d6577;

  display: grid;
  /* The map is no wider than lets it fit on the screen together with its slider. */
  grid-template-columns: minmax(0, max(640px, 146dvh - 200px)) minmax(380px, 1fr);
  gap: 16px;
  min-height: 100dvh;
  padding: 24px max(12px, 50vw - 660px) 48px;
  background: linear-gradient(#b9c6ee, #f8cfc0 130px, #fdebd0 240px, #f4f1ec 520px);
  color: #1f2637;
  animation: sunrise 2s;
}

.dawn > :global(header), .dawn > :global(.roll) { grid-column: 1 / -1 }
.replay { padding: 0; overflow: hidden }

/* The stories scroll within the height of the map. */
aside { display: grid; grid-template: auto minmax(0, 1fr) / minmax(0, 1fr); contain: size }
.lens { display: flex; flex-direction: column; gap: 10px; padding-top: 12px }

@media (max-width: 1050px) {
  .dawn { grid-template-columns: minmax(0, 1fr) }
  aside { height: 520px }
}

@keyframes sunrise {
  from { filter: brightness(0.1) }
}
