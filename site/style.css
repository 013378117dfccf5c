@import "stet/look";

@palette { color: #b8372b; gray: warm }

:root {
  --ink: #27303f;
  --faded: #6a6455;
  --paper: #fbf5e4;
  --manila: #ecd9a8;
  --red: #b8372b;
  --blue: #2b5590;
  --green: #2c6b48;
  --gold: #e9b53f;
  --sea: #a3c8c8;
  --land: #f0e4bf;
  --blotter: #1f3b3c;
  --chalk: #c5d8cf;
  --airmail: repeating-linear-gradient(-45deg, var(--red) 0 8px, var(--paper) 0 14px, var(--blue) 0 22px, var(--paper) 0 28px);
  --shadow: 0 1px 2px rgb(0 0 0 / 0.35), 0 4px 12px rgb(0 0 0 / 0.25);
  --radius: 4px;
  --font-sans: "Iowan Old Style", "Palatino Linotype", Palatino, Georgia, "Liberation Serif", serif;
  --font-heading: var(--font-sans);
  --font-typed: "American Typewriter", "Courier New", "Liberation Mono", monospace;
  --font-size: 16px;
}

body { background: var(--blotter); }

.office {
  display: grid;
  grid-template:
    "masthead masthead masthead" auto
    "pile map docket" minmax(0, 1fr)
    "pile rack docket" auto
    "pile rack dispatch" 48px
    / 268px minmax(0, 1fr) 310px;
  gap: 10px 18px;
  height: 100dvh;
  min-height: 620px;
  padding: 10px 18px 12px;
  background: radial-gradient(circle at 50% 35%, #2e5552, var(--blotter) 80%);
  color: var(--ink);
}

.office > section > h2 {
  margin-block: 0 8px;
  color: var(--chalk);
  font-size: 15px;
  font-weight: 400;
  letter-spacing: 0.02em;
}

.outlook { font-size: 14px; font-weight: 700; line-height: 1.3; }
.outlook.good { color: var(--green); }
.outlook.unsure { color: #7d5200; }
.outlook.bad { color: #a52c21; }

/* A dialog that shows pieces of paper, which lie on the same cloth as the desk's. */
dialog.baize {
  display: grid;
  gap: 14px;
  width: min(680px, 100vw - 16px);
  max-width: none;
  max-height: calc(100dvh - 16px);
  padding: 20px clamp(12px, 4vw, 36px);
  border: 1px solid #51736f;
  background: #264745;
  color: var(--paper);
}

dialog.baize > * { margin-block: 0; }
dialog.baize::backdrop { background: rgb(8 20 22 / 0.62); backdrop-filter: none; }
dialog.baize h2 { font-size: 24px; text-align: center; }
dialog.baize footer { display: flex; flex-wrap: wrap; gap: 10px; justify-content: center; }
dialog.baize footer button { min-width: 150px; height: 42px; font-size: 17px; }

/* A notice lies over the title, where it hides no button. */
.toasts { --toasts-inset: 0 auto auto 10px; }
.toast { width: 290px; padding: 8px; border: 2px solid var(--red); font-size: 15px; }

button:not(.primary, .danger, .plain, .ghost, th *) {
  border: 1px solid #b7a679;
  background: var(--manila);
  color: var(--ink);
}

button:not(.primary, .danger, .plain, .ghost, th *):enabled:hover { background: #f5e6bd; }

/* On a tablet, the cards lie in a row along the top. src/browser_fixes.stet has this width too. */
@media (max-width: 1100px) {
  .office {
    grid-template:
      "masthead masthead" auto
      "pile pile" auto
      "map docket" minmax(270px, 1fr)
      "rack docket" auto
      "rack dispatch" 48px
      / minmax(0, 1fr) 300px;
    min-height: 758px;
  }
}

/* On a phone, everything is in one column that scrolls. */
@media (max-width: 760px) {
  .office {
    grid-template: "masthead" "pile" "map" "rack" "docket" "dispatch" / minmax(0, 1fr);
    height: auto;
    min-height: 100dvh;
    padding: 10px 10px 0;
  }

  .toast { width: calc(100vw - 20px); }
}

@media (prefers-reduced-motion: reduce) {
  .office * { animation: none !important; transition: none !important; }
}
