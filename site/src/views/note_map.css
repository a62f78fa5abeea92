.frame {
  height: max(22rem, 100dvh - var(--look-bars) - 11rem);
  overflow: hidden;
  border-radius: 4px;
  background: var(--paper);
  box-shadow: var(--lift);
}

.frame :global(.zoomable-frame) { background: none; }

path { fill: none; }
.edge { stroke: var(--ink-in); stroke-width: 1; opacity: 0.3; }
.route { stroke: var(--ink-out); stroke-width: 3; stroke-linecap: round; }

a { text-decoration: none; }
circle { fill: var(--ink-in); stroke: var(--paper); stroke-width: 2; }
.visited circle { fill: var(--ink-out); }
.here circle { stroke: var(--ink-out); stroke-opacity: 0.3; stroke-width: 9; }

text {
  fill: var(--foreground);
  font: 15px var(--font-serif);
  paint-order: stroke;
  stroke: var(--paper);
  stroke-linejoin: round;
  stroke-width: 4;
  text-anchor: middle;
}

.visited text { font-weight: 700; }
.pointing .edge { opacity: 0.1; }
.pointing .node { opacity: 0.3; }
.pointing .near { stroke-width: 1.75; opacity: 1; }
