@import "stet/look";

@palette { color: #b8372b; gray: warm }

:root {
  --ink: #27303f;
  --faded: #6a6455;
  --paper: #fbf5e4;
  --manila: #ecd9a8;
  --red: #b8372b;
  --blue: #2b5590;
  --green: #2c6b48;
  --gold: #e9b53f;
  --sea: #a3c8c8;
  --land: #f0e4bf;
  --blotter: #1f3b3c;
  --shadow: 0 1px 2px rgb(0 0 0 / 0.35), 0 4px 12px rgb(0 0 0 / 0.25);
  --radius: 4px;
  --font-sans: "Iowan Old Style", "Palatino Linotype", Palatino, Georgia, "Liberation Serif", serif;
  --font-heading: var(--font-sans);
  --font-typed: "American Typewriter", "Courier New", "Liberation Mono", monospace;
  --font-size: 16px;
}

body { background: var(--blotter); }

.office { display: grid; grid-template-rows: auto 1fr; height: 100dvh; padding: 12px; }
