h1 { font: 700 clamp(2.1rem, 4.2vw, 3.4rem)/1 var(--font-heading); letter-spacing: -0.02em; }
h1 small { display: block; margin-bottom: 0.15em; font-size: 0.52em; font-style: italic; font-weight: 400; letter-spacing: 0; color: var(--gold); }

.story { color: var(--dim); }

.how { display: grid; gap: 8px; margin: 0; padding: 0; list-style: none; }
.how li { display: flex; align-items: center; gap: 12px; margin: 0; }
.how kbd { display: grid; place-items: center; width: 28px; height: 28px; padding: 0; border: 0; border-radius: 50%; background: var(--gold); color: var(--ink); font-size: 1rem; }
.how .left { background: var(--left-bright); }
.how .right { background: var(--right-bright); }

form { display: grid; gap: 14px; }
fieldset { display: grid; grid-template-columns: repeat(3, 1fr); gap: 8px; margin: 0; padding: 0; border: 0; }

/* The buttons share a row, so that a phone's panel needs no more height for the second. */
.buttons { display: flex; flex-wrap: wrap; gap: 8px; }
.buttons button { flex: auto; min-height: 46px; padding-inline: 6px; scroll-margin: 14px; }

.choice {
  position: relative;
  display: grid;
  grid-template-columns: 1fr;
  align-content: start;
  gap: 0;
  padding: 10px 4px;
  border: 1px solid rgb(255 255 255 / 0.2);
  border-radius: 10px;
  text-align: center;
  cursor: pointer;
}
.choice input { position: absolute; inset: 0; width: 100%; height: 100%; margin: 0; opacity: 0; cursor: inherit; }
.choice strong { font: 700 1.1rem/1.4 var(--font-heading); }
.choice span { font-size: 0.8rem; font-weight: 400; color: var(--dim); }
.choice .best { color: var(--gold); }
.choice:hover { background: rgb(255 255 255 / 0.06); }
.choice:has(:checked) { border-color: var(--gold); background: rgb(255 197 61 / 0.12); }
.choice:has(:focus-visible) { outline: 2px solid var(--paper); outline-offset: 2px; }

/* Forced colors take away the gold, so the chosen size is filled with the browser's own highlight. */
@media (forced-colors: active) {
  .choice:has(:checked) { forced-color-adjust: none; border-color: Highlight; outline-color: CanvasText; background: Highlight; color: HighlightText; }
  .choice:has(:checked) > * { color: inherit; }
}

@media (max-height: 560px) {
  .story { display: none; }
}
