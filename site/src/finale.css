h1 { font: 700 clamp(1.4rem, 2.6vw, 2.1rem)/1.1 var(--font-heading); }

.totals { display: flex; gap: 8px 28px; }
.totals div { display: flex; flex-direction: column-reverse; justify-content: start; }
.totals dt { font-size: 0.8rem; color: var(--dim); }
.totals dd { margin: 0; font: 700 1.7rem/1.2 var(--font-heading); color: var(--gold); white-space: nowrap; }
.totals small { font-size: 0.95rem; font-weight: 400; color: var(--dim); }

.buttons { display: flex; flex-wrap: wrap; gap: 8px; }
.buttons button { flex: auto; min-height: 40px; }
.buttons .primary { flex-basis: 100%; }

/* A lap's color is that of the part of the dragon that it added. */
.swatch { display: inline-block; width: 2.6em; line-height: 14px; border-left: 14px solid; }

.laps { --background: transparent; --row-background: transparent; margin: 0; padding: 0; }
.laps :global(table) { width: 100%; min-width: 0; }
.laps :global(th), .laps :global(td) { width: auto; min-width: 0; height: 30px; padding: 0 8px; background: none; }

/* Five columns fit a phone only if they're small and close together. */
@media (max-width: 800px) {
  .laps:has(:global(.gap)) :is(:global(th), :global(td)) { padding: 0 2px; font-size: 0.85rem; }
}

.close-up { width: 100vw; max-width: none; height: 100dvh; max-height: none; margin: 0; padding: 0; border: 0; border-radius: 0; overflow: hidden; background: var(--night); }
.close-up > :global(*) { margin: 0; }
