@import "stet/look";

@palette { color: #ffc53d }

:root {
  --mat: #0f2e2e;
  --paper: #fbf4e2;
  --paper-shade: #ebdfc3;
  --ink: #1c1f24;
  --gold: #ffc53d;
  --left: #2f9be0;
  --right: #f0604d;
  --left-bright: #6cc0f7;
  --right-bright: #ff8a78;
  --dim: #a9c6c0;
  --glass: rgb(6 24 25 / 0.88);
  --font-heading: "Iowan Old Style", "Palatino Linotype", Palatino, Georgia, "Liberation Serif", serif;
  color-scheme: dark;
}

body { background: var(--mat); }

main { position: fixed; inset: 0; overflow: hidden; background: var(--mat); color: var(--paper); }

.stage { position: absolute; inset: 0; }

@keyframes appear { from { opacity: 0; } }
