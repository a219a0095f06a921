.marker {
  padding: 0.75rem 0 0.75rem 1.5rem;
  border-left: var(--hairline);
  font: 1.3125rem/1.9 var(--font-serif);
  white-space: pre-line;
  overflow-wrap: anywhere;
  user-select: none;
}

[role=button] { padding-block: 0.2em; cursor: pointer }
/* A stop is a small thing to hit, so it also takes the space that follows it. */
.stop { position: relative; margin-right: -0.25em; padding-right: 0.25em }
[role=button]:hover, .chosen { background: color-mix(in srgb, var(--primary-text) 15%, transparent) }
.offered { color: var(--primary-text); box-shadow: 0 1px currentColor; padding-bottom: 0 }
[data-number]::before { content: attr(data-number); display: inline-block; margin-inline: 0.15em; font: 700 0.6875rem/1 var(--font-sans); vertical-align: 0.75em }
.prompt { min-height: 1.5em; font-size: 0.8125rem }
.prompt:not(.cut) { color: var(--muted-foreground) }

.offer { display: flex; flex: 1; gap: 0.75rem; align-items: center; min-width: 0 }
.offer q { flex: 1; font: 1.0625rem/1.3 var(--font-serif); overflow-wrap: anywhere }
.offer small { white-space: nowrap }
