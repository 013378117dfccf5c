.diary {
  position: relative;
  display: grid;
  flex: 0 1 auto;
  grid-template-columns: 72px 1.25fr 1fr;
  grid-template-rows: 22px;
  /* A long season's days close up to fit, and only scroll in a window that's too short for that. */
  grid-auto-rows: minmax(17px, 25px);
  min-height: 0;
  overflow-y: auto;
  font-size: 14px;
  line-height: 1;
}

.day {
  display: flex;
  grid-column: 1 / -1;
  gap: 4px;
  align-items: center;
  padding-inline: 3px;
  border-top: 1px solid #ddd3b8;
  color: var(--faded);
  font-size: 13px;
}

.due { color: var(--red); font-size: 11px; font-weight: 700; }

.meeting {
  z-index: 1;
  border: 0;
  border-radius: 4px;
  box-shadow: inset 0 0 0 2.5px #d99e12;
  color: var(--ink);
  font-weight: 700;
}

.meeting::after { content: "★"; margin-inline: auto 4px; color: #b57d00; }

.lane { display: contents; }
.traveler > * { grid-column: 2; }
.mail > * { grid-column: 3; }
h3 { grid-row: 1; margin: 0 8px; color: var(--ink); font-size: 14px; }

.bar, .untold, .at-sea {
  display: grid;
  grid-template-rows: minmax(0, 22px);
  align-items: center;
  margin: 2px 2px 1px;
  padding: 0 6px;
  border-radius: 3px;
  white-space: nowrap;
}

.traveler .bar {
  border-left: 3px solid;
  background: color-mix(in srgb, currentColor 20%, var(--paper));
}

.mail .bar { border-left: 3px solid var(--red); background: var(--manila); }
.mail .bar:last-child { background: linear-gradient(var(--manila) 24px, rgb(236 217 168 / 0.3)); }
.bar span { color: var(--ink); }

.traveler .hint {
  outline: 1.5px dashed;
  outline-offset: -1.5px;
  border: 0;
  background: var(--paper);
  font-style: italic;
}

.at-sea { color: var(--blue); font-style: italic; }
.untold { color: var(--faded); font-style: italic; }
