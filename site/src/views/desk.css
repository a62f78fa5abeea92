.desk {
  --aisle: clamp(2.5rem, 4.5vw, 4.5rem);
  position: relative;
  display: grid;
  grid-template: "incoming sheet outgoing" / minmax(13rem, 1fr) minmax(0, 2.1fr) minmax(13rem, 1fr);
  gap: 1.5rem var(--aisle);
  align-items: start;
  max-width: 90rem;
  margin: 0 auto;
  padding: 0.5rem var(--gutter) 4rem;
}

.sheet {
  anchor-name: --sheet;
  grid-area: sheet;
  display: flex;
  flex-direction: column;
  gap: 1.25rem;
  min-height: 30rem;
  padding: 2.25rem clamp(1.25rem, 3.2vw, 3rem) 1.25rem;
  border-radius: 4px;
  background: var(--paper);
  box-shadow: var(--lift);
}

.sheet :global(h1) {
  anchor-name: --title;
  margin: 0;
  font: 700 2.3rem/1.15 var(--font-serif);
  overflow-wrap: anywhere;
}

aside { display: grid; grid-template-columns: minmax(0, 1fr); gap: 1.75rem; }
.incoming { grid-area: incoming; --ink: var(--ink-in); }
.outgoing { grid-area: outgoing; --ink: var(--ink-out); }

@media (width < 62rem) {
  .desk { grid-template: "sheet sheet" "incoming outgoing" / 1fr 1fr; gap: 1.5rem; }
  .sheet { min-height: 16rem; }
}

@media (width < 40rem) {
  .desk { grid-template: "sheet" "incoming" "outgoing" / minmax(0, 1fr); }
  .sheet { padding-top: 1.5rem; }
}

@media (prefers-reduced-motion: no-preference) {
  .desk { animation: arrive 0.25s ease-out; }
}

@keyframes arrive { from { opacity: 0.3; translate: 0 0.4rem; } }
