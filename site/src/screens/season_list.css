.seasons { display: grid; grid-template-columns: 1fr 1fr; gap: 12px; }
.seasons button { display: grid; gap: 0; height: auto; padding: 10px 4px; white-space: normal; }
.rush strong { color: #96281e; }
.seasons [aria-pressed="true"] { outline: 3px solid var(--gold); outline-offset: 2px; }
strong { font-size: 19px; }

@media (max-width: 600px) {
  strong { font-size: 16px; }
}
