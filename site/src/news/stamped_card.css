.stamped {
  position: relative;
  width: 100%;
  aspect-ratio: 600 / 380;
  overflow: hidden;
  border-radius: 3px;
  background: radial-gradient(#fdf8e9 55%, #efe1bb);
  color: #22315c;
  box-shadow: var(--shadow);
  container-type: inline-size;
  font-style: italic;
  text-align: start;
}

.stamped > svg { position: absolute; inset: 0; width: 100%; height: 100%; }
.message, .address { position: absolute; z-index: 1; }
p { margin: 0; }

.message {
  inset: 27% 50% 27% 5%;
  display: grid;
  align-content: center;
  padding-right: 3cqw;
  border-right: 1px solid #c5b78f;
  font-size: 3.7cqw;
  line-height: 1.25;
}

.signed { text-align: end; }
.address { inset: 41% 4% auto 54%; font-size: 3.3cqw; line-height: 5.4cqw; }

.address strong {
  display: block;
  border-bottom: 1px solid #c5b78f;
  font-size: 3.8cqw;
  white-space: nowrap;
}

del { margin-right: 1cqw; color: #6f7590; text-decoration: line-through 0.35cqw var(--red); }
.address span { font-weight: 700; }
.strike { opacity: 0.88; animation: strike 0.16s ease-in backwards; }
.filters { position: absolute; width: 0; height: 0; }

@keyframes strike {
  from { opacity: 0; scale: 2.2; }
}
