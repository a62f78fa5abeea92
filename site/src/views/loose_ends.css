.missing { --ink: var(--ink-suggested); outline: none; }
.wanted { --ink: var(--ink-out); }
.alone { --ink: var(--ink-in); }
