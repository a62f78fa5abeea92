.thread { display: none; pointer-events: none; }

@supports (anchor-name: --sheet) {
  @media screen and (width >= 62rem) {
    .thread { display: block; position: absolute; width: var(--aisle); }
  }
}

/* Every backlink's thread ends at the title, so hundreds would fuse into a bar. */
:global(.backlinks .tied:nth-of-type(n + 9):not(:hover)) .thread { display: none; }

:global(.incoming) .thread { right: anchor(--sheet left); }
:global(.outgoing) .thread { left: anchor(--sheet right); }
.falling { top: anchor(var(--from) center); bottom: calc(anchor(var(--to) center) - 1px); }
.rising { top: anchor(var(--to) center); bottom: calc(anchor(var(--from) center) - 1px); }
svg { position: absolute; width: 100%; height: 100%; overflow: visible; }

path {
  fill: none;
  stroke: var(--ink);
  stroke-width: 1.25px;
  opacity: 0.45;
  vector-effect: non-scaling-stroke;
}

:global(.tied:hover) path, :global(.tied.lit) path { stroke-width: 2px; opacity: 1; }
