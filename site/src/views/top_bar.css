.top { padding-inline: var(--gutter); border-color: var(--rule); background: var(--desk); }
.brand { font: 700 1.15rem var(--font-serif); white-space: nowrap; }
nav a[aria-current] { background: var(--paper); }
.tools { flex: 1; flex-wrap: nowrap; justify-content: end; min-width: 0; --gap: 0.4rem; }
.tools button { flex: none; }
.finder { flex: 0 1 18rem; width: 100%; min-width: 0; background: var(--paper); }
.hit { padding-block: 0.3rem; max-width: min(26rem, 82vw); white-space: normal; --ink: var(--ink-out); }

@media (width < 68rem) {
  .brand, .tools .wide-only { display: none; }
}
