header p { margin: 0.35rem 0 0; font-size: 0.8rem; }

.prose a {
  border-radius: 3px;
  color: var(--ink-out);
  text-decoration: underline 1px color-mix(in srgb, currentColor 45%, transparent);
  text-underline-offset: 0.2em;
}

.prose a.lit { background: color-mix(in srgb, currentColor 15%, transparent); }
.prose a.unwritten { font-style: italic; text-decoration-style: dashed; }

footer { margin-top: auto; padding-top: 1rem; border-top: 1px solid var(--rule); }

.prose [role=button] {
  background: linear-gradient(#e3b52d4d 0 0) 0 90% / 100% 0.5em no-repeat;
  cursor: pointer;
}

.prose [role=button]:hover { background-size: 100% 100%; }

.prose input { margin: 0 0.2em 0.15em 0; font-size: 1rem; vertical-align: middle; }
.done, .prose .done a { color: var(--muted-foreground); }
