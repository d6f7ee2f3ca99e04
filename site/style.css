@import "stet/look";

@palette { color: #6fae22 }

:root {
  --font-sans: ui-rounded, "Arial Rounded MT Bold", "Nunito", "Trebuchet MS", "DejaVu Sans", sans-serif;
  --font-heading: var(--font-sans);
  --night: #1d1733;
  --ink: #3a2036;
  --cream: #fbf0d4;
  --stink: #a1d63a;
  --frill: #bd2a5e;

  /* These two make a box look like a piece of plasticine. */
  --pinched: 22px 16px 24px 15px / 16px 23px 15px 22px;
  --pressed: inset 2px 3px 4px rgb(255 255 255 / 0.6), inset -3px -5px 7px rgb(80 25 60 / 0.32),
    2px 5px 8px rgb(18 8 34 / 0.45);
}

main { position: fixed; inset: 0; overflow: hidden; background: var(--night); color: var(--ink); user-select: none; }
canvas { position: absolute; inset: 0; width: 100%; height: 100%; touch-action: none; }
.slab { background: var(--cream); border-radius: var(--pinched); box-shadow: var(--pressed); }

main:focus-visible { outline: none; }

button {
  height: auto;
  padding: 10px 18px 12px;
  border: none;
  border-radius: var(--pinched);
  background: #f1d9a6;
  box-shadow: var(--pressed);
  color: var(--ink);
  font-weight: 800;
  cursor: pointer;
}

button.primary { background: var(--stink); }
button:enabled:hover { rotate: -1.5deg; filter: brightness(1.07); }
button:enabled:active { scale: 1.05 0.92; }
button:focus-visible { outline: 3px solid #ff8a1e; outline-offset: 2px; }

.tools { position: absolute; top: 12px; right: 12px; display: flex; gap: 8px; }
.tools button { width: 44px; height: 44px; padding: 0; }

.rosette svg { width: 20px; height: 20px; opacity: 0.35; vertical-align: middle; }
.rosette.won svg { color: var(--frill); fill: #ffd166; opacity: 1; }

/* The title screen. */

.title {
  position: absolute;
  inset: 0;
  display: flex;
  flex-direction: column;
  justify-content: space-between;
  padding: 3vh 16px;
  overflow: hidden auto;
  background: linear-gradient(rgb(18 8 34 / 0.6) 18%, transparent 48% 72%, rgb(18 8 34 / 0.7));
}

.title :is(header, footer) { display: grid; justify-items: center; gap: 1.6vh; }
.title h1 { margin: 0; line-height: 0; }
.title p { max-width: 27em; margin: 0; color: var(--cream); font-size: clamp(0.85rem, 2.4vh, 1.3rem); font-weight: 700; text-align: center; text-shadow: 0 2px 5px var(--night); }
.title .primary { padding: 0.5em 1.4em 0.6em; font-size: clamp(1.05rem, 3vh, 1.6rem); }
.title nav { display: grid; grid-template-columns: repeat(6, 1fr); gap: 10px; width: min(100%, 1240px); }
.title nav > div { display: grid; grid-row: span 2; grid-template-rows: subgrid; gap: 4px; }
.title nav:not(:has(.rematch)) > div { grid-row: auto; }

.night { display: grid; gap: 3px; padding: 8px 4px 10px; background: var(--cream); font-size: 0.8rem; line-height: 1.2; white-space: normal; }
.night > span { display: flex; flex-wrap: wrap; justify-content: center; align-items: center; gap: 0 6px; min-height: 20px; }
.night:disabled { background: #8d84ab; opacity: 1; cursor: not-allowed; }
.night [role=img] { white-space: nowrap; }

.rematch { display: grid; gap: 0; padding: 5px 2px 8px; font-size: 0.85rem; line-height: 1.2; }
.rematch small { color: inherit; font-size: 0.75rem; font-weight: 400; }

.logo { width: min(92vw, 76vh); overflow: visible; }
.logo .cream { --clay: #fbe9bd; --rim: #c9986a; }
.logo .green { --clay: #9bd232; --rim: #588c20; }
.logo path { fill: none; stroke-linecap: round; stroke-linejoin: round; }
.logo .drop { stroke: rgb(18 8 34 / 0.6); stroke-width: 27; translate: 2px 5px; }
.logo .edge { stroke: var(--rim); stroke-width: 25; }
.logo .body { stroke: var(--clay); stroke-width: 18; translate: -1.5px -2px; filter: blur(1px); }
.logo .shine { stroke: rgb(255 255 225 / 0.55); stroke-width: 5; translate: -3.5px -4.5px; filter: blur(2px); }
.letter { transform-box: fill-box; transform-origin: center; animation: boil 0.5s step-end infinite; }

/* The cards. */

dialog.slab { width: min(30rem, 100vw - 24px); padding: 22px 26px 26px; border: none; color: var(--ink); }
dialog::backdrop { background: rgb(18 8 34 / 0.12); backdrop-filter: none; }
dialog h2 { color: var(--frill); font-size: 1.7rem; font-weight: 900; line-height: 1.15; }
dialog p { color: inherit; }
.choices { display: flex; flex-wrap: wrap; gap: 10px; }
.choices button { flex: auto; }

.tally { display: grid; gap: 3px; }
.tally div { display: flex; justify-content: space-between; }
.tally :is(dt, dd) { margin: 0; color: inherit; font: inherit; }
.tally > :last-child { padding-top: 5px; border-top: 3px dotted #c9986a; font-size: 1.4rem; font-weight: 900; }
.tally small { font-size: 0.8rem; font-weight: 400; }

.prizes { display: flex; justify-content: space-around; padding: 0; font-weight: 700; }
.prizes li { display: grid; justify-items: center; margin: 0; }
.prizes .rosette svg { width: 40px; height: 40px; }
.prizes .missed { color: #7d6670; font-weight: 400; }

.standings { display: grid; gap: 3px; padding: 0; }
.standings li { display: grid; grid-template-columns: 22px 1fr auto; align-items: center; gap: 8px; margin: 0; }
.standings i { height: 17px; border-radius: 50%; box-shadow: inset -1px -2px 3px rgb(18 8 34 / 0.3); }
.standings .you { font-weight: 900; }
.verdict .aside { font-size: 0.85rem; line-height: 1.3; }

.keeping { display: flex; justify-content: space-between; align-items: center; gap: 10px; }
.keeping p { margin: 0; }
.keeping strong { color: #a81d36; }
.keeping button { flex: none; }
.keeping button[aria-disabled=true] { opacity: 0.45; box-shadow: none; rotate: none; scale: none; filter: none; cursor: not-allowed; }

/* Where there's room, the verdict stands aside so that the flower can be seen. */
@media (min-width: 900px) {
  dialog.verdict { margin-right: 6vw; }
}

/* On a phone, or in a low window, the card is packed more tightly. */
@media (max-width: 560px), (max-height: 700px) {
  dialog.verdict { display: grid; gap: 8px; max-height: calc(100dvh - 8px); padding: 14px 18px 18px; }
  dialog.verdict > *, .verdict hgroup > * { margin: 0; }
}

@media (width < 560px) {
  .keeping { flex-direction: column; align-items: stretch; gap: 6px; }
}

/* In a low window, the score, the standings or the bad news goes beside the map. */
@media (min-width: 560px) and (max-height: 700px) {
  dialog.verdict { grid-template-columns: 9fr 10fr; align-items: center; gap: 8px 22px; width: min(40rem, 100vw - 24px); }
  .verdict > :is(.aside, .keeping, .choices), .verdict:has(.tally, .standings) hgroup { grid-column: span 2; }
  .verdict hgroup { display: flex; flex-wrap: wrap; gap: 2px 0.35em; }
  .verdict h2 { width: 100%; }
  .verdict .tally { grid-row: span 2; }
}

/* On a sideways phone, the pause card is wider, so that it takes fewer lines. */
@media (max-height: 480px) {
  dialog.slab:not(.verdict) { width: min(40rem, 100vw - 24px); }
}

/* The gauges and hints. They let the pointer through, so it can steer from anywhere. */

.hud {
  position: absolute;
  inset: 0;
  padding: 12px;
  pointer-events: none;
  background: radial-gradient(transparent 60%, rgb(18 8 34 / 0.45));
}

.hud header {
  display: flex;
  flex-wrap: wrap;
  justify-content: space-between;
  gap: 8px 16px;
  margin-right: 110px;
}

.hud .route { height: 66px; max-width: 100%; }

.gauges { display: flex; gap: 8px; margin: 0; }
.gauges > div { padding: 7px 16px 9px; white-space: nowrap; }
.gauges > :nth-child(2) { rotate: -1.2deg; }
.gauges dt { color: inherit; font-size: 0.75rem; font-weight: 700; opacity: 0.8; }
.gauges dd { margin: 0; font-size: 1.5rem; font-weight: 800; line-height: 1.15; font-variant-numeric: tabular-nums; }
.gauges small { color: inherit; font-size: 0.55em; }
.gauges .alarming { background: #c9304a; color: white; }
.gauges.clock { margin-right: auto; }
.clock dd { min-width: 6ch; }

.girth {
  display: inline-block;
  width: 38px;
  margin-right: 8px;
  vertical-align: middle;
  border-radius: 12px;
  background: linear-gradient(#b0df50, #6fa824);
}

.headline {
  position: absolute;
  inset: 17% 16px auto;
  margin: 0;
  color: var(--cream);
  font-size: clamp(1.7rem, 4.5vw, 3.4rem);
  font-weight: 900;
  line-height: 1.1;
  text-align: center;
  text-shadow: 0 3px 0 #a3584a, 0 5px 0 var(--ink), 0 6px 14px var(--night);
  animation: plop 0.33s steps(4);
}

/* A rematch's clock can push the map down a row. */
.hud:has(.clock) .headline { top: clamp(17%, 175px, 32%); }

.hint {
  position: absolute;
  inset: auto 12px 16px;
  width: fit-content;
  margin: 0 auto;
  padding: 8px 18px;
  border-radius: var(--pinched);
  background: rgb(29 23 51 / 0.85);
  color: var(--cream);
  font-size: 1.1rem;
  font-weight: 700;
  text-align: center;
}

.hint:empty { visibility: hidden; }

/* The map. */

.route { display: block; border-radius: 14px; background: rgb(29 23 51 / 0.85); }
.route polyline { fill: none; stroke: var(--stink); stroke-linecap: round; stroke-linejoin: round; }
.route .compost { fill: #8a6248; }
.route .flower { fill: var(--frill); }
.route .standing { fill: #a79cc4; }
.route .fallen { stroke: #655b8a; stroke-width: 20; stroke-linecap: round; }
.route .ghost { fill: none; stroke: #e1f5ff; stroke-width: 28; stroke-linejoin: round; }
.route :is(.rival, .player) { stroke: var(--cream); stroke-width: 14; }

@keyframes boil {
  33% { rotate: 1.3deg; }
  66% { rotate: -1deg; translate: 0 0.8px; }
}

@keyframes plop {
  from { scale: 0.6 1.3; }
  60% { scale: 1.15 0.85; }
}

@media (max-width: 640px), (max-height: 480px) {
  .night, .rematch small { font-size: 0.7rem; }
  .gauges { gap: 5px; }
  .gauges > div { padding: 5px 11px 7px; }
  .gauges dt { font-size: 0.65rem; }
  .gauges dd { font-size: 1.05rem; }
  .girth { display: none; }
  .hint { font-size: 0.85rem; }
  .hud .route { height: 42px; }
}

@media (width < 560px), (max-width: 640px) and (orientation: portrait) {
  .title nav { grid-template-columns: repeat(3, 1fr); }
  .title { padding-top: 60px; }
  .title p { font-size: 1rem; }
}

@media (max-width: 640px) {
  .tools { flex-direction: column; }
  .hud header { margin-right: 50px; }
}

@media (prefers-reduced-motion: reduce) {
  .letter, .headline { animation: none; }
}
