.index {
  --background: var(--paper);
  padding: 0.5rem 1rem;
  border-radius: 4px;
  background: var(--paper);
  box-shadow: var(--lift);
}

.row-link { font: 700 1rem var(--font-serif); }
.quote { white-space: normal; }
