path { fill: none; }

.mat-lines { stroke: rgb(190 255 235 / 0.07); stroke-width: 1px; vector-effect: non-scaling-stroke; }

.shadow { stroke: rgb(0 12 12 / 0.4); transform: translate(4px, 7px); }
.strip { stroke: var(--paper); }
.shade { stroke: var(--paper-shade); }
.crease { stroke: #b9a883; stroke-width: 0.8; }
.checkpoints { stroke: #b9a883; stroke-width: 1.5; stroke-dasharray: 2 5; }
.curb { stroke-width: 5; }
.curb.left { stroke: var(--left); }
.curb.right { stroke: var(--right); }

.marks { stroke: var(--ink); stroke-opacity: 0.72; stroke-linejoin: round; }
.marks.faded { stroke-opacity: 0.18; }
.marks.guide { stroke-opacity: 0.6; }
.guide .left { stroke: var(--left); }
.guide .right { stroke: var(--right); }

.puff { fill: #f2f4f5; opacity: 0; transform-box: fill-box; transform-origin: center; animation: puff 0.5s ease-out; }

@keyframes puff {
  from { opacity: 0.55; scale: 0.5; }
  to { scale: 1.9; }
}

.start-line { stroke: var(--ink); stroke-width: 3; }
.finish-line path { stroke: var(--ink); stroke-width: 9; stroke-dasharray: 9; }

.gate path { stroke: var(--gold); stroke-width: 2.5; }
.gate circle { fill: var(--gold); stroke: var(--ink); stroke-width: 1.5; }

/* The ghost's pale fill shows on the mat, and its darker rim on the paper. */
.ghost .shell { fill: rgb(222 216 255 / 0.72); stroke: var(--ghost); stroke-width: 1.6; }
.ghost .windows { fill: var(--ghost); fill-opacity: 0.6; }

.car-shadow { fill: rgb(0 0 0 / 0.16); }
.tire { fill: var(--ink); }
.car .body { fill: var(--gold); stroke: var(--ink); stroke-width: 1.2; }
.car .stripe { stroke: var(--ink); stroke-width: 1.3; }
.car .glass { fill: #1d3b4a; }
.car.waiting { animation: blink 0.45s infinite; }

@keyframes blink { 50% { opacity: 0.35; } }
