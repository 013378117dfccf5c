.dispatch { grid-area: dispatch; display: flex; gap: 8px; }
button { height: 48px; padding-inline: 10px; box-shadow: var(--shadow); white-space: nowrap; }
.primary { flex: 1; font-size: 18px; }
