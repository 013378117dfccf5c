.delivered {
  display: grid;
  grid-template-columns: repeat(auto-fill, minmax(120px, 1fr));
  gap: 8px 12px;
  margin: 0;
  padding: 0;
  list-style: none;
}

.album .delivered {
  grid-template-columns: repeat(auto-fit, minmax(138px, 180px));
  justify-content: center;
}

li { margin: 0; text-align: center; }
li button { display: block; width: 100%; padding: 0; rotate: -1.5deg; transition: scale 0.15s; }
li:nth-child(even) button { rotate: 1.5deg; }
li button:hover { scale: 1.06; }
.stars { color: #f3c969; letter-spacing: 2px; }
.verdict { color: var(--paper); font-size: 19px; text-align: center; }
.verdict strong { color: #f3c969; }
.lost { color: var(--chalk); font-style: italic; text-align: center; }
