.suggested, .slip { --ink: var(--ink-suggested); }
.suggested { outline: none; }
header { display: flex; gap: 0.2rem; align-items: center; margin: -0.2rem -0.4rem 0 0; }
h3 { flex: 1; }

/* This lifts the buttons above the link that covers the slip. */
header button { position: relative; flex: none; }
