@import "stet/look";

@palette { color: #6fae22 }

:root {
  --font-sans: ui-rounded, "Arial Rounded MT Bold", "Nunito", "Trebuchet MS", "DejaVu Sans", sans-serif;
  --font-heading: var(--font-sans);
  --night: #1d1733;
  --ink: #3a2036;
  --cream: #fbf0d4;
  --stink: #a1d63a;
  --frill: #bd2a5e;

  /* These two make a box look like a piece of plasticine. */
  --pinched: 22px 16px 24px 15px / 16px 23px 15px 22px;
  --pressed: inset 2px 3px 4px rgb(255 255 255 / 0.6), inset -3px -5px 7px rgb(80 25 60 / 0.32),
    2px 5px 8px rgb(18 8 34 / 0.45);
}

main { position: fixed; inset: 0; overflow: hidden; background: var(--night); color: var(--ink); user-select: none; }
canvas { position: absolute; inset: 0; width: 100%; height: 100%; touch-action: none; }
.slab { background: var(--cream); border-radius: var(--pinched); box-shadow: var(--pressed); }

/* The gauges and hints. They let the pointer through, so it can steer from anywhere. */

.hud {
  position: absolute;
  inset: 0;
  padding: 12px;
  pointer-events: none;
  background: radial-gradient(transparent 60%, rgb(18 8 34 / 0.45));
}

.hud footer { position: absolute; inset: auto 12px 12px; display: grid; justify-items: center; gap: 8px; }
.hud .route { height: 64px; max-width: 100%; }

.gauges { display: flex; gap: 8px; margin: 0; }
.gauges > div { padding: 7px 16px 9px; white-space: nowrap; }
.gauges > :nth-child(2) { rotate: -1.2deg; }
.gauges dt { color: inherit; font-size: 0.75rem; font-weight: 700; opacity: 0.8; }
.gauges dd { margin: 0; font-size: 1.5rem; font-weight: 800; line-height: 1.15; font-variant-numeric: tabular-nums; }
.gauges small { color: inherit; font-size: 0.55em; }
.gauges .alarming { background: #c9304a; color: white; }

.girth {
  display: inline-block;
  width: 38px;
  margin-right: 8px;
  vertical-align: middle;
  border-radius: 12px;
  background: linear-gradient(#b0df50, #6fa824);
}

.headline {
  position: absolute;
  inset: 17% 16px auto;
  margin: 0;
  color: var(--cream);
  font-size: clamp(1.7rem, 4.5vw, 3.4rem);
  font-weight: 900;
  line-height: 1.1;
  text-align: center;
  text-shadow: 0 3px 0 #a3584a, 0 5px 0 var(--ink), 0 6px 14px var(--night);
  animation: plop 0.33s steps(4);
}

.hint { margin: 0; padding: 8px 18px; border-radius: var(--pinched); background: rgb(29 23 51 / 0.85); color: var(--cream); font-weight: 700; text-align: center; }
.hint:empty { visibility: hidden; }

/* The map. */

.route { display: block; border-radius: 14px; background: rgb(29 23 51 / 0.85); }
.route polyline { fill: none; stroke: var(--stink); stroke-linecap: round; stroke-linejoin: round; }
.route .compost { fill: #8a6248; }
.route .flower { fill: var(--frill); }
.route .standing { fill: #a79cc4; }
.route :is(.fallen, .rival, .player) { stroke: var(--cream); stroke-width: 14; }

@keyframes plop {
  from { scale: 0.6 1.3; }
  60% { scale: 1.15 0.85; }
}

@media (max-width: 640px), (max-height: 480px) {
  .gauges { gap: 5px; }
  .gauges > div { padding: 5px 11px 7px; }
  .gauges dt { font-size: 0.65rem; }
  .gauges dd { font-size: 1.05rem; }
  .girth { display: none; }
  .hint { font-size: 0.85rem; }
  .hud .route { height: 42px; }
}
