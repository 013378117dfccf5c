.pile { grid-area: pile; min-height: 0; margin: 0 -10px; padding: 0 10px 10px; overflow-y: auto; }
ul { display: grid; gap: 10px; margin: 0; padding: 0; list-style: none; }

.postcard {
  display: grid;
  grid-template-columns: 1fr auto;
  gap: 2px 4px;
  align-items: start;
  width: 100%;
  padding: 7px 8px 6px 11px;
  border: 4px solid transparent;
  border-radius: 2px;
  background: #ded5bc;
  color: var(--ink);
  box-shadow: var(--shadow);
  text-align: start;
  white-space: normal;
  cursor: grab;
  scroll-margin: 34px;
  user-select: none;
  transition: rotate 0.15s, background 0.15s;
}

li:nth-child(odd) .postcard { rotate: -0.7deg; }
li:nth-child(even) .postcard { rotate: 0.6deg; }
.postcard:hover { background: #eee6cf; }

li .postcard[aria-pressed="true"] {
  rotate: 0deg;
  border-image: var(--airmail) 4;
  background: var(--paper);
}

.lifted { opacity: 0.4; }
.address { display: grid; font-size: 14px; line-height: 1.35; }
.address strong { font-size: 16px; font-style: italic; line-height: 1.2; }
.where, .due { color: #575142; }
.outlook { grid-column: 1 / -1; }
.pile > h2.done { margin-top: 14px; }
.to-come { margin: 12px 0; color: var(--chalk); font-size: 14px; font-style: italic; }

@media (max-width: 1100px) {
  .pile {
    display: flex;
    gap: 12px;
    align-items: center;
    padding-block: 4px 8px;
    overflow: auto hidden;
  }

  .pile > h2 { display: none; }
  ul { grid-auto-columns: 250px; grid-auto-flow: column; }
  .to-come { flex: 0 0 90px; }

  .keepsakes :global(ul) {
    grid-template-columns: none;
    grid-auto-columns: 120px;
    grid-auto-flow: column;
  }
}
