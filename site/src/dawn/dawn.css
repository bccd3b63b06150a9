.dawn {
  --panel: #fffdf9;
  --edge: #ddd5cb;
  --dim: #5d6577;

  display: grid;
  grid-template-columns: minmax(0, 1fr);
  gap: 16px;
  min-height: 100dvh;
  padding: 24px max(12px, 50vw - 660px) 48px;
  background: linear-gradient(#b9c6ee, #f8cfc0 130px, #fdebd0 240px, #f4f1ec 520px);
  color: #1f2637;
  animation: sunrise 2s;
}

.replay { padding: 0; overflow: hidden }

@keyframes sunrise {
  from { filter: brightness(0.1) }
}
