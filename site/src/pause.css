.pause { width: 20rem; border-color: rgb(255 255 255 / 0.15); background: #0a2223; color: var(--paper); text-align: center; }
.pause[open] { display: grid; gap: 12px; }
.pause > :global(*) { margin: 0; }
.pause h2 { font: 700 1.8rem var(--font-heading); }
.pause p { color: var(--dim); }

/* Mute stays under Pause's empty place. It would move with a dialog that slid in, so this one fades. */
.pause { animation: appear 0.15s; }
.pause :global(.corner-buttons) { position: fixed; top: calc(var(--corner-inset) + var(--corner-step)); }

/* A browser that takes a thumb's move for a scroll keeps the other fingers from the page. The menu
   needs to scroll only in a window that's too low for it. */
@media (min-height: 20rem) {
  .pause, .pause::backdrop { touch-action: none; }
}

/* The question is tall, to hold its answers well above the places of the menu's buttons. */
.pause.question { grid-template-rows: auto auto 1fr; align-items: center; min-height: 280px; }
.pause.question h2 { margin-bottom: 4px; font-size: 1.5rem; }
.answers { display: grid; grid-template-columns: 1fr 1fr; gap: 16px; }
.answers :global(button) { height: auto; }
