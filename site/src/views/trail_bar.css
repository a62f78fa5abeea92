.trail {
  display: flex;
  gap: 0.75rem;
  align-items: center;
  max-width: 90rem;
  min-height: 3.5rem;
  margin: 0 auto;
  padding: 0 var(--gutter);
  font-size: 0.875rem;
}

.label { display: flex; gap: 0.4rem; align-items: center; color: var(--muted-foreground); }
button { flex: none; color: var(--muted-foreground); }
.hint { flex: 1 1 11rem; }
.trail:has(.hint) { flex-wrap: wrap; row-gap: 0; }

/* The steps are one row that scrolls sideways. The look would wrap them. */
ol {
  display: flex;
  flex-wrap: nowrap;
  margin: 0;
  padding: 0.3rem;
  overflow-x: auto;
  list-style: none;
  scrollbar-width: thin;
}

/* The steps on each side of the present one show too, so that a mouse can click its way along. */
@media (width >= 40rem) {
  ol { scroll-padding-inline: 5rem; }
}

li { display: flex; flex: none; align-items: center; max-width: 100%; margin: 0; }
li + li::before { content: ""; flex: none; width: 1.1rem; border-top: 2px solid var(--muted-foreground); }

a {
  max-width: 14rem;
  padding: 0.2rem 0.7rem;
  overflow: hidden;
  border: 1px solid var(--rule);
  border-radius: 1rem;
  background: var(--paper);
  color: inherit;
  text-decoration: none;
  text-overflow: ellipsis;
  white-space: nowrap;
}

/* With this much margin it's never above or below the window, so showing it only scrolls the row. */
#present-step { scroll-margin-block: 100000rem; }

a:hover { border-color: var(--foreground); }
a[aria-current] { border-color: transparent; background: var(--foreground); color: var(--paper); }
li.ahead::before { border-top-style: dotted; }
.ahead a { border-style: dashed; background: none; color: var(--muted-foreground); }
