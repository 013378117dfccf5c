.drawing { fill: var(--paper); stroke: var(--ink); stroke-width: 1.2; stroke-linejoin: round; }
.red { fill: var(--red); }
.gold { fill: var(--gold); }
.blue { fill: #7fa9c0; }
.green { fill: #3f7a5c; }
.brown { fill: #b08f6a; }
.dark { fill: var(--ink); }
.bare { fill: none; }
.glow { fill: var(--gold); stroke: none; opacity: 0.55; }
