.notice-sheet { width: min(27rem, 100vw) }
.notice-sheet[open] { display: grid; gap: 1.25rem; align-content: start }
.notice-sheet > *, section > * { margin-block: 0 }
.large-type { justify-self: center; display: grid; gap: 0.5rem }
section { display: grid; gap: 0.625rem; padding-top: 0.625rem; border-top: var(--rule) }
details { border: 0 }
address { font-style: normal; overflow-wrap: anywhere }

.trims { display: grid; grid-template-columns: repeat(auto-fit, minmax(6.5rem, 1fr)); gap: 0.375rem }
.trims button { display: grid; align-content: start; padding: 0.5rem; border: var(--hairline); text-align: left; white-space: normal }
.trims [aria-pressed=true] { border: var(--rule) }
