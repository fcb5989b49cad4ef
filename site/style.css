@import "stet/look";

@palette { color: #ffc53d; gray: neutral }

:root {
  --mat: #0f2e2e;
  --night: #081c1d;
  --paper: #fbf4e2;
  --paper-shade: #ebdfc3;
  --ink: #1c1f24;
  --gold: #ffc53d;
  --left: #2f9be0;
  --right: #f0604d;
  --left-bright: #6cc0f7;
  --right-bright: #ff8a78;
  --ghost: #7565c9;
  --dim: #a9c6c0;
  --glass: rgb(6 24 25 / 0.88);
  --font-heading: "Iowan Old Style", "Palatino Linotype", Palatino, Georgia, "Liberation Serif", serif;
  --panel-width: min(29rem, 50vw);
  --panel-height: min(29rem, 66dvh);
  --corner-inset: 12px;
  --corner-button: 44px;
  --corner-gap: 8px;
  --corner-step: calc(var(--corner-button) + var(--corner-gap));
  --font-size: 15px;
  color-scheme: dark;
}

body { background: var(--mat); }

main { position: fixed; inset: 0; overflow: hidden; background: var(--mat); color: var(--paper); }

/* Night falls during the pull-back, but results that are brought back have it at once. */
main.night { background: var(--night); }
main.dusk { transition: background 4s; }

.stage { position: absolute; inset: 0; }
.stage.sliding { transition: inset 4s ease-in-out; }

/* A panel goes down the left of a wide window, and along the bottom of a tall one. */
.panel {
  position: absolute;
  inset: 0 auto 0 0;
  display: grid;
  grid-template-columns: minmax(0, 1fr);
  grid-auto-rows: max-content;
  align-content: safe center;
  gap: clamp(10px, 2.6vh, 24px);
  width: var(--panel-width);
  padding: clamp(14px, 3vw, 40px);
  overflow-y: auto;
  background: #051617;
  animation: appear 0.5s;
}

.panel > *, .panel h1 { margin: 0; }
.stage.beside-panel { left: var(--panel-width); }

@media (orientation: portrait) {
  .panel { inset: auto 0 0; width: auto; height: var(--panel-height); gap: 12px; padding: 16px max(18px, 50vw - 14rem); }
  .stage.beside-panel { left: 0; bottom: var(--panel-height); }
}

/* Whatever keeps clear of these goes by the --corner sizes. A step is one button and its gap. */
.corner-buttons { position: absolute; top: var(--corner-inset); right: var(--corner-inset); display: flex; flex-direction: column-reverse; gap: var(--corner-gap); }
.corner-buttons button { width: var(--corner-button); height: var(--corner-button); border: 0; border-radius: 14px; background: var(--glass); color: var(--paper); }

/* The panels and the pause have the same buttons. */
.panel .primary, .pause .primary { min-height: 46px; font-size: 1.05rem; font-weight: 700; }
.panel button:not(.primary), .pause button:not(.primary, .icon) { background: rgb(190 255 235 / 0.1); }
.panel button:not(.primary):hover, .pause button:not(.primary, .icon):hover { background: rgb(190 255 235 / 0.18); }

@keyframes appear { from { opacity: 0; } }
