.coach {
  display: grid;
  place-items: center;
  min-height: 46px;
  margin: 0;
  padding: 0 12px 4px;
  background: var(--paper);
  color: var(--blue);
  font-size: 16px;
  font-style: italic;
  line-height: 1.25;
  text-align: center;
}
