.advice { display: flex; gap: 8px; align-items: center; }
button { flex: none; padding-inline: 10px; font-size: 15px; }
small { color: var(--faded); font-size: 13px; line-height: 1.15; }

p {
  flex: 1;
  margin: 0;
  color: var(--blue);
  font-size: 14px;
  font-style: italic;
  line-height: 1.25;
}
