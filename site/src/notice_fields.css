.step { grid-column: 1; display: grid; gap: 1rem; padding-top: 0.75rem; border-top: var(--rule) }
.step h2 span { display: inline-block; width: 1.5rem; color: var(--muted-foreground) }
.pair { display: grid; grid-template-columns: repeat(auto-fit, minmax(13rem, 1fr)); gap: 1rem; align-items: start }
textarea { min-height: 9rem; font: 1.125rem/1.5 var(--font-serif) }

@media (min-width: 52.01rem) {
  aside { grid-column: 2; grid-row: 1 / span 3 }
}

aside > p.label { padding-top: 0.75rem; text-align: center }
.cuts [aria-pressed=true] { background: var(--foreground); color: var(--background) }
.cuts { display: flex; flex-wrap: wrap; gap: 0.25rem; justify-content: center }
