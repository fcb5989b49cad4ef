/* The camera frames this box, and the table goes on past it to the edges of the window. */
.scene { display: block; width: 100%; height: 100%; overflow: visible; }

.new-half { animation: appear 0.3s; }
