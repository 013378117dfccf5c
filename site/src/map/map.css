.map {
  grid-area: map;
  position: relative;
  min-height: 0;
  overflow: hidden;
  border: 5px solid var(--paper);
  border-radius: 4px;
  background: var(--sea);
  box-shadow: var(--shadow);
  user-select: none;
}

svg { display: block; width: 100%; height: 100%; overflow: visible; }

.dot { fill: var(--paper); stroke: var(--ink); stroke-width: 3; }

.town text {
  fill: var(--ink);
  stroke: var(--paper);
  stroke-width: 4;
  stroke-linejoin: round;
  paint-order: stroke;
  font-size: 19px;
  font-weight: 700;
  text-anchor: middle;
}
