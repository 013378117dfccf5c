p { text-align: center; }
.question { color: var(--paper); font-size: 18px; }
.cost { color: var(--chalk); font-style: italic; }
.rivals { display: grid; grid-template-columns: repeat(auto-fit, minmax(260px, 1fr)); gap: 14px; }

.rival {
  display: grid;
  grid-template-columns: 1fr auto;
  gap: 4px;
  align-items: start;
  padding: 10px 10px 10px 14px;
  border: 4px solid;
  border-image: var(--airmail) 4;
  background: var(--paper);
  color: var(--ink);
  box-shadow: var(--shadow);
  text-align: start;
  white-space: normal;
}

.rival:hover, .rival:focus-visible { outline: 3px solid var(--gold); outline-offset: 2px; }
.particulars { display: grid; font-size: 16px; line-height: 1.35; }
strong { font-size: 18px; }
