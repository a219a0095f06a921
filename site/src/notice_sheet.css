.notice-sheet { width: min(27rem, 100vw) }
.notice-sheet[open] { display: grid; gap: 1.25rem; align-content: start }
.notice-sheet > *, section > * { margin-block: 0 }
.notice-sheet > .primary { justify-self: center }
.large-type { justify-self: center; display: grid; gap: 0.5rem }
section { display: grid; gap: 0.625rem; padding-top: 0.625rem; border-top: var(--rule) }
details { border: 0 }
address { font-style: normal; overflow-wrap: anywhere }

.trims { display: grid; gap: 0.25rem }
.trims button { display: flex; justify-content: space-between; padding: 0.5rem 0.75rem; border: var(--hairline) }
.trims [aria-pressed=true] { background: var(--foreground); color: var(--background) }

.keep-whole { display: flex; gap: 0.75rem; align-items: center; justify-content: space-between; font-size: 0.8125rem }
.keep-whole p { margin: 0 }
.keep-whole button { flex: none }
