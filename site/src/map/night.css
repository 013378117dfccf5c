.night { pointer-events: none; }
rect { fill: #0d1c45; opacity: 0.58; }
.lamp { fill: #ffe9a3; }
.lamplight { fill: #ffd75e; opacity: 0.28; }
