.reshape { width: min(40rem, 100vw - 1.5rem); max-width: none; margin-top: 10dvh; }
form { max-width: none; }
h2, label { overflow-wrap: anywhere; }
.changes { max-height: 38dvh; overflow-y: auto; font: 1rem/1.45 var(--font-serif); }
