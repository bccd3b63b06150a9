.desk {
  display: flex;
  flex-direction: column;
  padding: 18px 22px;
  background: radial-gradient(120% 90% at 15% 0%, #3a2f22, var(--panel) 65%);
  outline: none;
}

.scene { display: flex; flex: 1; flex-direction: column; gap: 12px }
h2 { font-size: 1.5rem; line-height: 1.2 }
h2 small { display: inline-block; color: var(--dim); font: 400 0.9rem var(--font-sans); letter-spacing: 0 }
.private { color: var(--green) }
.live { color: var(--red) }

blockquote, .script {
  margin: 0;
  padding: 0;
  border: 0;
  color: #f7ecd6;
  font: 1.22rem/1.4 var(--serif);
}

.exchange { padding-left: 12px; border-left: 2px solid var(--green); animation: appear 0.4s }
.exchange span { display: block; color: var(--dim); font-size: 0.82rem }
.exchange q { color: #f7ecd6; font: 1.05rem/1.3 var(--serif) }

.questions { display: flex; flex-wrap: wrap; gap: 6px }
.question { height: auto; min-height: 32px; padding: 4px 12px; border-radius: 16px; font-size: 0.84rem; white-space: normal }
.question:hover { border-color: var(--green) }
.cost { color: inherit; font-size: 0.74rem; font-weight: 400; opacity: 0.75; white-space: nowrap }

.decision, footer {
  display: flex;
  flex-wrap: wrap;
  gap: 10px;
  align-items: center;
  margin-top: auto;
  padding-top: 12px;
  border-top: 1px solid var(--edge);
  color: var(--dim);
}

footer { justify-content: end }
.decision p { flex-basis: 100% }
.decision button { min-height: 42px }
.conflict { color: var(--red); font-size: 0.9rem }
.message { color: var(--amber) }
.on-air { padding-inline: 20px; border-color: #ff8b7a; background: #bf2f22; color: white; font-weight: 700 }
.on-air:hover { background: #d63a2b; box-shadow: 0 0 18px #ff5b4a66 }

.with-prop { display: grid; flex: 1; grid-template-columns: 28% 1fr; gap: 22px; align-items: center; padding-bottom: 12px; animation: appear 0.4s }
.with-prop > div { display: grid; gap: 12px }

@media (max-width: 600px) {
  .desk { padding: 14px }
  .with-prop { grid-template-columns: 20% 1fr; gap: 12px }
}
