.trail {
  display: flex;
  gap: 0.75rem;
  align-items: center;
  max-width: 90rem;
  min-height: 3.5rem;
  margin: 0 auto;
  padding: 0 var(--gutter);
  font-size: 0.875rem;
}

.label { display: flex; gap: 0.4rem; align-items: center; color: var(--muted-foreground); }
button { flex: none; color: var(--muted-foreground); }
.hint { flex: 1; }

ol { display: flex; margin: 0; padding: 0.3rem; overflow-x: auto; list-style: none; scrollbar-width: thin; }
li { display: flex; flex: none; align-items: center; margin: 0; }
li + li::before { content: ""; width: 1.1rem; border-top: 2px solid var(--muted-foreground); }

a {
  max-width: 14rem;
  padding: 0.2rem 0.7rem;
  overflow: hidden;
  border: 1px solid var(--rule);
  border-radius: 1rem;
  background: var(--paper);
  color: inherit;
  text-decoration: none;
  text-overflow: ellipsis;
  white-space: nowrap;
}

a:hover { border-color: var(--foreground); }
a[aria-current] { border-color: transparent; background: var(--foreground); color: var(--paper); }
li.ahead::before { border-top-style: dotted; }
.ahead a { border-style: dashed; background: none; color: var(--muted-foreground); }
