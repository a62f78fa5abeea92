@import "stet/look";

@palette { color: #a8432a; gray: warm }

/* Each kind of connection has its own ink, wherever it's shown. */
:root {
  --radius: 8px;
  --gutter: clamp(0.75rem, 2.5vw, 2rem);
  --font-serif: "Iowan Old Style", Charter, "Palatino Linotype", Georgia, "Liberation Serif", serif;
  --font-heading: var(--font-serif);
  --desk: light-dark(#f1ebdf, #191715);
  --paper: light-dark(#fffdf8, #282521);
  --slip: light-dark(#faf6ed, #211f1c);
  --rule: light-dark(#ded4c2, #3b3630);
  --ink-out: light-dark(#a33f26, #f09c80);
  --ink-in: light-dark(#1d6670, #7cc7cf);
  --ink-suggested: light-dark(#7f5c00, #e3bd58);
  --secondary: light-dark(#f2eadb, #302c27);
  --accent: light-dark(#f2eadb, #302c27);
  --input: light-dark(#80756a, #918779);
  --lift: 0 1px 2px #2a1a0014, 0 12px 32px -12px #2a1a0033;
}

html, body, .shell { background: var(--desk); outline: none; }

/* A note's text, whether it's being read or written. */
.prose {
  font: 1.2rem/1.7 var(--font-serif);
  white-space: pre-wrap;
  overflow-wrap: anywhere;
}

.note-link { color: inherit; text-decoration: none; overflow-wrap: anywhere; }
.note-link:hover { color: var(--ink, var(--ink-out)); }
.note-link.unwritten { font-style: italic; }

/* A slip is a card for one note, and all of it is a link to that note. */
.slips { display: grid; grid-template-columns: minmax(0, 1fr); gap: 0.6rem; align-content: start; }

.slips h2 {
  margin: 0;
  color: var(--ink);
  font: 600 0.75rem/2 var(--font-sans);
  letter-spacing: 0.08em;
  text-transform: uppercase;
}

.count {
  margin-inline-start: 0.2em;
  padding: 0.15em 0.55em;
  border-radius: 1em;
  background: color-mix(in srgb, currentColor 13%, transparent);
  font-size: 0.75rem;
  letter-spacing: 0;
}

.slip {
  position: relative;
  display: grid;
  gap: 0.3rem;
  padding: 0.7rem 0.9rem;
  border: 1px solid var(--rule);
  border-radius: var(--radius);
  background: var(--slip);
  transition: border-color 0.15s, background 0.15s;
}

.slip:hover, .lit > .slip { border-color: var(--ink); background: var(--paper); }
.slip:has(h3 .unwritten) { border-style: dashed; background: none; }
.slip h3 { margin: 0; font: 700 1.05rem/1.3 var(--font-serif); }
.slip h3 a::after { content: ""; position: absolute; inset: 0; }

.quote {
  margin: 0;
  color: var(--muted-foreground);
  font: 0.97rem/1.4 var(--font-serif);
  overflow-wrap: anywhere;
}

.quote + .quote { padding-top: 0.3rem; border-top: 1px dotted var(--rule); }

.quote mark {
  padding: 0 0.12em;
  border-radius: 3px;
  background: color-mix(in srgb, var(--ink) 13%, transparent);
  color: var(--ink);
}

.hint { margin: 0; color: var(--muted-foreground); font-size: 0.85rem; overflow-wrap: anywhere; }

[role=option][aria-selected=true] { background: color-mix(in srgb, var(--ink-out) 14%, transparent); }

/* The frame of each screen but the desk. */
.screen {
  display: flex;
  flex-direction: column;
  gap: 1.25rem;
  width: 100%;
  max-width: 90rem;
  margin: 0 auto;
  padding: 1.5rem var(--gutter) 2rem;
}

.screen > header { display: flex; flex-wrap: wrap; gap: 1rem; align-items: end; justify-content: space-between; }
.screen h1 { margin: 0; font: 700 1.9rem/1.2 var(--font-serif); }
