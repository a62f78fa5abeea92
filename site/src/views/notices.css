.hint, .alert { margin: 0; padding: 0.35rem var(--gutter); border-radius: 0; text-align: center; }
.hint { background: color-mix(in srgb, var(--rule) 45%, transparent); }
.hint button { font: inherit; }
