.sea { fill: var(--sea); }
.shallows { fill: none; stroke-linejoin: round; }
.far { stroke: #b4d3cf; stroke-width: 44; }
.near { stroke: #c8e0d8; stroke-width: 20; }
.land { fill: var(--land); stroke: #7c7358; stroke-width: 1.4; }
.wave { fill: none; stroke: #6d9fa3; stroke-width: 1.2; stroke-linecap: round; }
.hill { fill: #e2d0a2; stroke: #a8946a; stroke-width: 1.2; stroke-linejoin: round; }
.tree { fill: #b5c291; stroke: #869763; stroke-width: 1.1; stroke-linejoin: round; }

.sea-name {
  fill: #54868c;
  font-size: 15px;
  font-style: italic;
  letter-spacing: 2px;
  text-anchor: middle;
}

.serpent { fill: #86b3a4; stroke: #54868c; stroke-width: 1.2; stroke-linejoin: round; }
.compass { fill: var(--paper); stroke: #54868c; stroke-linejoin: round; }
.compass circle { fill: none; }
.compass .shade { fill: #54868c; }

.sea-lane {
  fill: none;
  stroke: #2f6478;
  stroke-width: 2.6;
  stroke-dasharray: 0.1 7;
  stroke-linecap: round;
}

.rails { fill: none; stroke: #5c5346; stroke-width: 4.4; }
.sleepers { fill: none; stroke: var(--paper); stroke-width: 2.2; stroke-dasharray: 8 8; }
