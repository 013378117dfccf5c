.masthead {
  grid-area: masthead;
  display: flex;
  gap: 22px;
  align-items: center;
  color: var(--paper);
}

.masthead h1 {
  margin: 0;
  padding: 3px 14px;
  border: 4px double;
  border-radius: 5px;
  color: #f3c969;
  font-size: 22px;
  letter-spacing: 0.09em;
  text-transform: uppercase;
  white-space: nowrap;
  rotate: -1.5deg;
}

.today { display: grid; margin: 0; line-height: 1.2; }
.today strong { font-size: 21px; }
.today span { color: var(--chalk); font-size: 14px; }
.score { margin: 0; color: #f3c969; font-size: 21px; font-weight: 700; white-space: nowrap; }
.standing { display: flex; gap: 0 22px; align-items: center; }

.rush {
  margin: 0;
  padding: 1px 12px;
  border-radius: 3px;
  background: var(--red);
  color: #fff;
  font-size: 19px;
  font-weight: 700;
  rotate: -3deg;
}

nav { display: flex; gap: 2px; margin-inline-start: auto; }
nav button { color: var(--paper); }
nav button:hover { background: rgb(255 255 255 / 0.12); }

@media (max-width: 1100px) {
  .standing { flex-direction: column; line-height: 1.15; }
  .rush { padding-inline: 4px; font-size: 14px; }
}

@media (max-width: 980px) {
  .masthead { flex-wrap: wrap; gap: 6px 16px; }
}

@media (max-width: 760px) {
  .masthead { justify-content: space-between; column-gap: 8px; }

  .masthead h1 {
    padding: 2px 6px;
    font-size: 14px;
    white-space: normal;
    width: min-content;
    text-align: center;
    line-height: 1.15;
  }

  .today strong { font-size: 18px; }
  .today span { font-size: 13px; }
  nav { width: 100%; justify-content: space-between; }
  nav button { padding-inline: 6px; }
}
