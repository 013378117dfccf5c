.postmark { fill: none; stroke: currentColor; stroke-width: 3; }
.thin { stroke-width: 1.5; }
.teeth { stroke-width: 6; stroke-dasharray: 5.15; }

text {
  fill: currentColor;
  stroke: none;
  font-family: Arial, "Liberation Sans", sans-serif;
  font-weight: 700;
  text-anchor: middle;
}

.name { font-size: 17px; letter-spacing: 1px; }
.date { font-size: 10.5px; }
.postmark :global(.drawing *) { fill: none; stroke: currentColor; stroke-width: 1.7; }
