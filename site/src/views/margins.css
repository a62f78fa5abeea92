.to-unlinked {
  display: flex;
  gap: 0.3rem;
  align-items: center;
  justify-self: start;
  margin-bottom: -1rem;
  color: var(--ink-suggested);
  font-size: 0.85rem;
}
