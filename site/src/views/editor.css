.editor { position: relative; flex: 1; min-height: 12rem; }
.editor > div { color: transparent; }
.editor > div + div, textarea { position: absolute; inset: 0; }

mark {
  padding: 0;
  border-radius: 3px;
  background: color-mix(in srgb, var(--ink-out) 16%, transparent);
  color: inherit;
}

textarea {
  width: 100%;
  height: 100%;
  min-height: 0;
  max-height: none;
  padding: 0;
  overflow: hidden;
  border: 0;
  border-radius: 0;
  outline: 1px dashed var(--rule);
  outline-offset: 0.6rem;
  background: none;
  box-shadow: none;
  caret-color: var(--ink-out);
  font: inherit;
  resize: none;
}
