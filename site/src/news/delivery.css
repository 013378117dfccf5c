.tilted {
  width: min(100%, (100dvh - 310px) * 1.58);
  min-width: 260px;
  margin-inline: auto;
  rotate: -1.2deg;
}

.reply {
  display: flex;
  gap: 12px;
  align-items: center;
  justify-content: center;
  font-size: 19px;
  font-style: italic;
}

.reply svg { flex: none; width: 48px; }

.awards {
  display: flex;
  flex-wrap: wrap;
  gap: 2px 22px;
  justify-content: center;
  margin: 0;
  padding: 0;
  list-style: none;
}

li { margin: 0; color: var(--chalk); }
.won { color: #f3c969; font-weight: 700; }
