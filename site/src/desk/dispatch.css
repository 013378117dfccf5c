.dispatch { grid-area: dispatch; display: flex; gap: 8px; }
button { height: 48px; padding-inline: 10px; box-shadow: var(--shadow); white-space: nowrap; }
.primary { flex: 1; font-size: 18px; }

@media (max-width: 760px) {
  .dispatch {
    position: sticky;
    bottom: 0;
    z-index: 2;
    margin-inline: -10px;
    padding: 8px 10px;
    background: var(--blotter);
  }
}
