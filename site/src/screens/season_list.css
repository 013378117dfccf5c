.seasons { display: grid; grid-template-columns: repeat(auto-fill, minmax(150px, 1fr)); gap: 12px; }
.seasons button { display: grid; gap: 0; height: auto; padding: 16px 8px; }
.seasons [aria-pressed="true"] { outline: 3px solid var(--gold); outline-offset: 2px; }
strong { font-size: 19px; }
