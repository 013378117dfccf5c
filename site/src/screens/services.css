.sheet {
  display: grid;
  gap: 10px;
  min-width: 0;
  padding: 12px;
  background: var(--background);
  color: var(--ink);
  box-shadow: var(--shadow);
}
