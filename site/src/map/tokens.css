.token { pointer-events: none; }

.person, .letter {
  transition: translate 0.3s, scale 0.3s;
  filter: drop-shadow(0 2px 1.5px rgb(0 0 0 / 0.4));
}

.person { scale: 0.68; }
.chosen .person { scale: 1.05; }
.letter { rotate: -8deg; scale: 0.85; }
.letter .paper { fill: #fff; stroke: var(--ink); stroke-width: 1.2; }
.letter path { stroke: #9a947f; stroke-width: 1.2; }
.chosen .letter { scale: 1.1; }
.chosen .letter .paper { stroke: var(--red); stroke-width: 2.5; }
