.also-called { margin-top: 0.5rem; font-size: 0.85rem; --gap: 0.35rem; }
.also-called > button { color: var(--muted-foreground); font-weight: normal; }
.also-called > button:first-child { margin-inline-start: -0.6rem; }

.name {
  display: flex;
  align-items: center;
  min-width: 0;
  padding-inline-start: 0.6rem;
  border-radius: var(--radius);
  background: var(--secondary);
  font: 1rem/1.3 var(--font-serif);
}

.name > button { flex: none; }
.name > span, h2, p { overflow-wrap: anywhere; }
