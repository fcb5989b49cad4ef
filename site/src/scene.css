/* The camera frames this box, and the table goes on past it to the edges of the window. */
.scene { display: block; width: 100%; height: 100%; overflow: visible; }

.new-half { animation: appear 0.3s; }

.portrait { fill: none; stroke-linejoin: round; }

/* On a phone the whole dragon is small, and its skids would be thinner than a pixel. */
@media (max-width: 640px), (max-height: 500px) {
  .skids { stroke-width: 1.2px; vector-effect: non-scaling-stroke; }
}
