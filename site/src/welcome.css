.welcome { display: grid; grid-template-columns: minmax(0, 1fr) 21rem; gap: 3rem; max-width: 64rem; margin-inline: auto; padding: 3rem 1rem }
header { grid-column: 1 / -1; padding-top: 1.25rem; border-top: 3px double var(--foreground); text-align: center }
h1 { margin: 0 0 1.25rem; font-size: clamp(2.5rem, 8vw, 4.5rem); line-height: 1 }
header p { margin: 0; padding-block: 0.5rem; border-block: var(--rule) }

.idea h2 { margin: 0 0 1rem; font-size: 2rem }
.idea > p { max-width: 34rem; font: 1.1875rem/1.5 var(--font-serif) }
.figures { display: flex; flex-wrap: wrap; gap: 1.5rem 2.5rem; margin-top: 2rem }
figure { margin: 0 }
figcaption { margin-top: 0.5rem }
.door { padding-left: 3rem; border-left: var(--hairline) }

@media (max-width: 52rem) {
  .welcome { grid-template-columns: minmax(0, 1fr); gap: 2rem; padding-top: 1.5rem }
  .door { grid-row: 2; padding: 0 0 2rem; border: 0; border-bottom: var(--hairline) }
  .figures { justify-content: center }
}
