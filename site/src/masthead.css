.masthead { grid-area: masthead; display: flex; gap: 22px; align-items: center; color: var(--paper); }

.masthead h1 {
  margin: 0;
  padding: 3px 14px;
  border: 4px double;
  border-radius: 5px;
  color: #f3c969;
  font-size: 22px;
  letter-spacing: 0.09em;
  text-transform: uppercase;
  white-space: nowrap;
  rotate: -1.5deg;
}

.today { display: grid; margin: 0; line-height: 1.2; }
.today strong { font-size: 21px; }
.today span { color: var(--chalk); font-size: 14px; }
.score { margin: 0; color: #f3c969; font-size: 21px; font-weight: 700; white-space: nowrap; }
nav { display: flex; gap: 2px; margin-inline-start: auto; }
nav button { color: var(--paper); }
nav button:hover { background: rgb(255 255 255 / 0.12); }
