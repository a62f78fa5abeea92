header p { margin: 0.35rem 0 0; font-size: 0.8rem; }

.prose a {
  border-radius: 3px;
  color: var(--ink-out);
  text-decoration: underline 1px color-mix(in srgb, currentColor 45%, transparent);
  text-underline-offset: 0.2em;
}

.prose a.unwritten { font-style: italic; text-decoration-style: dashed; }

footer { margin-top: auto; padding-top: 1rem; border-top: 1px solid var(--rule); }
