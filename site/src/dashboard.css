.overlay, .banner, .pace-notes { position: absolute; pointer-events: none; user-select: none; }

/* The gauges have the first cell, in a row as tall as the corner's buttons. A banner that would hide
   the car from the foot of the window goes under or beside them, however they grow. */
.overlay { inset: 0; display: grid; grid-template: minmax(calc(var(--corner-step) + var(--corner-button)), auto) 1fr / auto 1fr; align-items: start; gap: 8px; padding: var(--corner-inset); }

.dashboard {
  display: flex;
  gap: 20px;
  padding: 10px 16px;
  border-radius: 14px;
  background: var(--glass);
  font-variant-numeric: tabular-nums;
}

.gauge { display: grid; align-content: space-between; }
.gauge h1, .gauge strong { font: 700 1.5rem/1.15 var(--font-heading); white-space: nowrap; }
.gauge small { font-size: 1rem; font-weight: 400; color: var(--dim); }
.gauge p { font-size: 0.75rem; color: var(--dim); white-space: nowrap; }
.gauge strong { min-width: 2.6em; }
.lap { min-width: 9rem; gap: 3px; }
.lap progress { width: 100%; height: 4px; margin: 0; background: rgb(255 255 255 / 0.16); }
.chain strong { min-width: 2em; color: var(--dim); transform-origin: 30% 60%; }
.chain.linked strong { color: var(--gold); animation: pop 0.25s; }

.banner { inset: auto 12px 116px; display: grid; justify-items: center; text-align: center; }
.banner > div { padding: 12px 24px; border-radius: 14px; background: var(--glass); animation: appear 0.25s; }
.banner h2 { font: 700 1.6rem/1.3 var(--font-heading); }
.banner p { color: var(--dim); }
.banner:has(.formula) { bottom: 20px; }

/* A car that's put back may be on any side of the window's middle, but never this near a corner. */
.overlay .banner:has(.put-back) { position: static; grid-area: 2 / 1 / auto / -1; justify-self: start; margin: 0; }

.lap-figures { display: flex; flex-wrap: wrap; justify-content: center; column-gap: 14px; }

.formula { display: flex; gap: 20px; }
.formula div { display: flex; flex-direction: column-reverse; }
.formula dt { font-size: 0.75rem; color: var(--dim); }
.formula dd { margin: 0; font: 700 1.5rem ui-monospace, monospace; letter-spacing: 0.12em; }
.formula .left { color: var(--left-bright); }
.formula .right { color: var(--right-bright); }

/* The first note is in the middle of the window, and the rest slide toward it. */
.pace-notes { bottom: 24px; left: calc(50% - 26px); width: 52px; height: 64px; margin: 0; padding: 0; list-style: none; }
.pace-notes li { position: absolute; inset: 0; display: grid; place-items: center; margin: 0; transition: translate 0.15s; }
.pace-notes span {
  display: grid;
  place-items: center;
  width: 36px;
  height: 36px;
  border-radius: 50%;
  background: var(--paper);
  box-shadow: 0 0 0 3px var(--mat);
  color: var(--ink);
  font-size: 1.25rem;
  transition: scale 0.15s;
}
.pace-notes .left span { background: var(--left-bright); }
.pace-notes .right span { background: var(--right-bright); }
.pace-notes .now span { scale: 1.55; }

@keyframes pop { from { scale: 1.4; } }

@media (max-width: 900px) {
  .pace-notes { left: calc(50% - 182px); }
  .banner > .put-back { padding: 8px 12px; }
  .banner .put-back h2 { width: 4.6em; font-size: 1.2rem; }
}

/* On a narrow screen, the notes and the formula move up to clear the pads. That leaves the other
   banners no room under the car. */
@media (max-width: 640px) {
  .pace-notes { bottom: 104px; left: calc(50% - 158px); width: 46px; }
  .banner:not(:has(.formula)) { position: static; grid-area: 2 / 1 / auto / -1; }
  .banner:has(.formula) { bottom: 108px; }
}

@media (max-width: 480px) {
  .dashboard { gap: 12px; padding: 8px 12px; }
  .gauge h1, .gauge strong { font-size: 1.15rem; }
  .lap { min-width: 7.5rem; }
  .banner > div { padding: 10px 14px; }
  .banner h2 { font-size: 1.2rem; }
  .formula { gap: 10px; }
  .formula dd { font-size: 1.15rem; }
}

/* On a phone that's held sideways, a banner in the middle would hide the car. */
@media (max-height: 500px) and (orientation: landscape) {
  .banner:not(:has(.formula)) { position: static; grid-area: 1 / 2 / -1; margin-right: var(--corner-step); }
  .banner > div { padding: 8px 14px; }
  .banner h2 { font-size: 1.2rem; }
  .pace-notes { bottom: 10px; }
}

/* A phone has room for the fourth gauge only if they're all small. */
@media (max-width: 640px), (max-height: 500px) and (orientation: landscape) {
  .racing { gap: 4px 8px; padding: 8px 12px; }
  .racing .gauge h1, .racing .gauge strong { font-size: 1.15rem; }
  .racing .lap { min-width: 7.5rem; }
}

/* Held upright, it needs a second line too, to stay clear of the buttons. */
@media (max-width: 640px) and (orientation: portrait) {
  .racing { flex-wrap: wrap; justify-content: space-between; width: 244px; }
  .racing .chain, .racing .to-best { display: flex; align-items: baseline; gap: 4px; }
  .racing .to-best strong { min-width: 0; }
}
