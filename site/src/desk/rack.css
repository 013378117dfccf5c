.rack { grid-area: rack; min-width: 0; outline: none; }
h2 { margin-bottom: 2px; text-align: center; }
.hooks { display: flex; gap: 12px; align-items: center; justify-content: center; height: 176px; }
.gone { opacity: 0.35; pointer-events: none; transition: opacity 0.3s; }
.hooks p { color: var(--chalk); font-style: italic; }

.hook { flex: 0 1 140px; min-width: 0; border-radius: 4px; animation: bring-out 0.25s ease-out; }
.hook:focus-visible, .hook :focus-visible { outline: 2px solid var(--gold); }
.steps { display: grid; grid-template-columns: 1fr 1fr; gap: 4px; margin-top: 3px; }
.steps button { min-width: 0; height: 34px; padding: 0; font-size: 15px; }

.sack {
  position: relative;
  display: block;
  width: 100%;
  padding: 0;
  background: none;
  transform-origin: 50% 100%;
  transition: scale 0.12s;
}

.aimed { scale: 1.07; }
.aimed svg { filter: drop-shadow(0 0 6px var(--gold)); }

@keyframes bring-out {
  from { opacity: 0; translate: 28px 0; }
}

svg { display: block; width: 100%; height: auto; filter: drop-shadow(0 3px 3px rgb(0 0 0 / 0.4)); }
.mouth { fill: #3a2d1c; }
.canvas { stroke: #4b3c25; stroke-width: 1.5; stroke-linejoin: round; }
.train { fill: #c9aa73; }
.ship { fill: #8fb0bf; }
.folds { fill: none; stroke: rgb(0 0 0 / 0.22); stroke-width: 1.5; stroke-linecap: round; }
.rope { fill: none; stroke: #6b3f22; stroke-width: 3.5; stroke-linecap: round; }

.tag {
  position: absolute;
  inset: auto 13% 9px;
  display: grid;
  padding: 3px 0;
  border-radius: 2px;
  background: var(--paper);
  color: var(--ink);
  box-shadow: 0 1px 2px rgb(0 0 0 / 0.4);
  font-size: 13.5px;
  line-height: 1.2;
  text-align: center;
  white-space: nowrap;
}

.tag strong { font-size: 17px; }
.tonight { color: var(--red); font-weight: 700; }

/* In a rush the tag is two lines longer, and hangs below its bag. */
.rush .hooks { min-height: 212px; }
.rush svg { margin-bottom: 36px; }
.room { margin-block: 2px 1px; background: var(--green); color: #fff; font-weight: 700; }
.room.full { background: var(--red); }

@media (max-width: 900px) {
  .hooks { gap: 3px; }
  .tag { inset-inline: 4%; font-size: 12px; }
  .tag strong { font-size: 15px; }
  .hook { max-width: 110px; }
  .sack { padding-bottom: 26px; }
  .steps { gap: 2px; margin-inline: 3px; }
  .steps button { font-size: 14px; }
}

@media (max-width: 760px) {
  /* A phone would make room for a bag that slides in from past its edge, and so move the orders. */
  .rack { margin-inline: -10px; padding-inline: 10px; overflow-x: clip; }
  .hooks { height: auto; min-height: 118px; }
  .hook { max-width: 94px; }
  .rush svg { margin-bottom: 29px; }

  /* Side by side they'd be too narrow for a finger. */
  .steps { grid-template-columns: 1fr; gap: 4px; }
  .steps button { height: 44px; font-size: 16px; }

  /* This keeps the focus clear of the buttons that stick to the foot of the window. */
  .hook button { scroll-margin-bottom: 72px; }
}
