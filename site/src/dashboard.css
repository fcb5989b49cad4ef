.overlay, .pace-notes { position: absolute; pointer-events: none; user-select: none; }

/* The gauges' row is at least as tall as the two corner buttons. A banner can go under or beside the
   gauges, however they grow, as banner.css says. */
.overlay {
  inset: 0;
  display: grid;
  grid-template:
    "gauges beside" minmax(calc(var(--corner-step) + var(--corner-button)), auto)
    "under  under" 1fr
    / auto 1fr;
  align-items: start;
  gap: 8px;
  padding: var(--corner-inset);
}

.dashboard {
  grid-area: gauges;
  display: flex;
  gap: 20px;
  padding: 10px 16px;
  border-radius: 14px;
  background: var(--glass);
  font-variant-numeric: tabular-nums;
}

.gauge { display: grid; align-content: space-between; }
.gauge h1, .gauge strong { font: 700 1.5rem/1.15 var(--font-heading); white-space: nowrap; }
.gauge small { font-size: 1rem; font-weight: 400; color: var(--dim); }
.gauge p { font-size: 0.75rem; color: var(--dim); white-space: nowrap; }
.gauge strong { min-width: 2.6em; }
.lap { min-width: 9rem; gap: 3px; }
.lap progress { width: 100%; height: 4px; margin: 0; background: rgb(255 255 255 / 0.16); }
.chain strong { min-width: 2em; color: var(--dim); transform-origin: 30% 60%; }
.chain.linked strong { color: var(--gold); animation: pop 0.25s; }

/* The first note is in the middle of the window, and the rest slide toward it. */
.pace-notes { bottom: 24px; left: calc(50% - 26px); width: 52px; height: 64px; margin: 0; padding: 0; list-style: none; }
.pace-notes li { position: absolute; inset: 0; display: grid; place-items: center; margin: 0; transition: translate 0.15s; }
.pace-notes span {
  display: grid;
  place-items: center;
  width: 36px;
  height: 36px;
  border-radius: 50%;
  background: var(--paper);
  box-shadow: 0 0 0 3px var(--mat);
  color: var(--ink);
  font-size: 1.25rem;
  transition: scale 0.15s;
}
.pace-notes .left span { background: var(--left-bright); }
.pace-notes .right span { background: var(--right-bright); }
.pace-notes .now span { scale: 1.55; }

@keyframes pop { from { scale: 1.4; } }

@media (max-width: 900px) {
  .pace-notes { left: calc(50% - 182px); }
}

/* On a narrow screen, the notes move up to clear the pads. */
@media (max-width: 640px) {
  .pace-notes { bottom: 104px; left: calc(50% - 158px); width: 46px; }
}

@media (max-width: 480px) {
  .dashboard { gap: 12px; padding: 8px 12px; }
  .gauge h1, .gauge strong { font-size: 1.15rem; }
  .lap { min-width: 7.5rem; }
}

@media (max-height: 500px) and (orientation: landscape) {
  .pace-notes { bottom: 10px; }
}

/* A phone has room for the fourth gauge only if they're all small. */
@media (max-width: 640px), (max-height: 500px) and (orientation: landscape) {
  .racing { gap: 4px 8px; padding: 8px 12px; }
  .racing .gauge h1, .racing .gauge strong { font-size: 1.15rem; }
  .racing .lap { min-width: 7.5rem; }
}

/* Held upright, it needs a second line too, to stay clear of the buttons. */
@media (max-width: 640px) and (orientation: portrait) {
  .racing { flex-wrap: wrap; justify-content: space-between; width: 244px; }
  .racing .chain, .racing .to-best { display: flex; align-items: baseline; gap: 4px; }
  .racing .to-best strong { min-width: 0; }
}
