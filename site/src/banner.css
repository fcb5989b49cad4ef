/* Where each kind of banner goes. A window that's both narrow and sideways counts as sideways,
   except for the formula, which has to clear the pads in any narrow one.

                Wide                      Narrow                    Sideways
   lap-news     over the pace notes       under the gauges          beside the gauges
   put-back     left, under the gauges    the same                  the same
   unfolding    at the foot               over the pads             at the foot

   The areas "under" and "beside" are in the overlay's grid, in dashboard.css. */

/* "Get ready", and a lap's time. At the foot of a small window they would hide the car. */
.lap-news { position: absolute; inset: auto 12px 116px; }

@media (max-width: 640px) {
  .lap-news { position: static; grid-area: under; }
}

@media (max-height: 500px) and (orientation: landscape) {
  .lap-news { position: static; grid-area: beside; margin-right: var(--corner-step); }
}

/* A car that's put back may be on any side of the window's middle, but never this near a corner. */
.put-back { grid-area: under; justify-self: start; }

/* The formula. There's no car to hide while the track unfolds. */
.unfolding { position: absolute; inset: auto 12px 20px; }

@media (max-width: 640px) {
  .unfolding { bottom: 108px; }
}

/* The rest is how a banner looks, wherever it is. */
.banner { display: grid; justify-items: center; text-align: center; }
.banner > div { padding: 12px 24px; border-radius: 14px; background: var(--glass); animation: appear 0.25s; }
.banner h2 { font: 700 1.6rem/1.3 var(--font-heading); }
.banner p { color: var(--dim); }

.lap-figures { display: flex; flex-wrap: wrap; justify-content: center; column-gap: 14px; }

.formula { display: flex; gap: 20px; }
.formula div { display: flex; flex-direction: column-reverse; }
.formula dt { font-size: 0.75rem; color: var(--dim); }
.formula dd { margin: 0; font: 700 1.5rem ui-monospace, monospace; letter-spacing: 0.12em; }
.formula .left { color: var(--left-bright); }
.formula .right { color: var(--right-bright); }

@media (max-width: 480px) {
  .banner > div { padding: 10px 14px; }
  .banner h2 { font-size: 1.2rem; }
  .formula { gap: 10px; }
  .formula dd { font-size: 1.15rem; }
}

@media (max-height: 500px) and (orientation: landscape) {
  .banner > div { padding: 8px 14px; }
  .banner h2 { font-size: 1.2rem; }
}

/* In a smaller window, this takes two lines, to stay in its corner. */
@media (max-width: 900px) {
  .banner.put-back > div { padding: 8px 12px; }
  .banner.put-back h2 { width: 4.6em; font-size: 1.2rem; }
}
