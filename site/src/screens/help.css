dialog.baize.instructions { width: min(940px, 100vw - 16px); }

dl {
  display: grid;
  grid-template-columns: auto 1fr;
  gap: 10px 16px;
  padding: 20px;
  background: var(--paper);
  color: var(--ink);
  box-shadow: var(--shadow);
  line-height: 1.35;
}

h2 { outline: none; }
dt { margin: 0; color: var(--red); font-weight: 700; }
dd { margin: 0; }

@media (max-width: 600px) {
  dl { grid-template-columns: 1fr; gap: 2px; }
  dd { margin-bottom: 8px; }
}
