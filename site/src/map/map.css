.map {
  grid-area: map;
  position: relative;
  display: flex;
  flex-direction: column;
  min-height: 0;
  overflow: hidden;
  border: 5px solid var(--paper);
  border-radius: 4px;
  background: var(--sea);
  box-shadow: var(--shadow);
  user-select: none;
}

.chart { flex: 1; min-height: 0; }
svg { display: block; width: 100%; height: 100%; overflow: visible; }

/* The zoom buttons don't shrink with the map, so they get a strip of open sea beside it. */
.chart svg { padding: 0 42px 0 0; }
.chart :global(.zoomable-buttons) { flex-direction: column; }

.dot { fill: var(--paper); stroke: var(--ink); stroke-width: 3; }

.town text {
  fill: var(--ink);
  stroke: var(--paper);
  stroke-width: 4;
  stroke-linejoin: round;
  paint-order: stroke;
  font-size: 21px;
  font-weight: 700;
  text-anchor: middle;
}

.target, .halo { fill: transparent; }
.reachable { cursor: pointer; }

.reachable .halo {
  fill: rgb(255 255 255 / 0.55);
  stroke: var(--red);
  stroke-width: 2;
  stroke-dasharray: 4 3.85;
}

.tour { fill: none; stroke-width: 17; stroke-linecap: round; opacity: 0.33; }

.route {
  fill: none;
  stroke: var(--red);
  stroke-width: 6;
  stroke-dasharray: 1;
  animation: draw-route 0.35s ease-out;
}

.aim { fill: none; stroke: var(--gold); stroke-width: 9; stroke-linecap: round; }
.advised { fill: none; stroke: #1c5fd0; stroke-width: 8; stroke-dasharray: 10 12; }
.route.past { stroke: #d08d7c; }

@keyframes draw-route {
  from { stroke-dashoffset: 1; }
}

.dates { pointer-events: none; }
.dates text { fill: #fff; font-size: 19px; font-weight: 700; text-anchor: middle; }
.dates rect, .arrival { stroke: var(--paper); stroke-width: 2; }
.arrival { fill: var(--red); }
.meeting { fill: none; stroke: #e5a50f; stroke-width: 5; }

@media (max-width: 760px) {
  .map { border-width: 3px; }
  .chart { flex: none; height: 78vw; }
  .chart svg { padding: 0 0 42px; }
  .chart :global(.zoomable-buttons) { flex-direction: row; }
  .town text { font-size: 29px; translate: 0 4px; }
  .dates rect, .dates .traveler-days { scale: 1.35; translate: 0 -9px; }
  .arrival, .meeting, .card-day { scale: 1.3; }
}
