.portrait { stroke: var(--ink); stroke-width: 0.9; stroke-linejoin: round; stroke-linecap: round; }
.eyes { stroke-width: 1.9; }
.line { fill: none; }
.pale { fill: #fffaf0; }
.dark { fill: var(--ink); }
.red { fill: #d2402f; }
.straw { fill: #ead6a0; }
.brown { fill: #7a4b2b; }
.gray { fill: #d5d5dc; }
.glass { fill: #c6e6ee; }
.lens { fill: rgb(255 255 255 / 0.35); }
.rim { fill: none; stroke: var(--paper); stroke-width: 3; }

.perforations {
  fill: #fff;
  stroke: #fff;
  stroke-width: 4;
  stroke-dasharray: 2.9 2.9;
  filter: drop-shadow(0 0 0.6px rgb(0 0 0 / 0.7));
}

.value { fill: #fff; font-size: 6.4px; font-weight: 700; text-anchor: middle; }
.stamp { flex: none; width: 50px; }
