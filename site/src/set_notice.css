/* The widths in share/times.stet are those of bare letters, with no kerning or ligatures. */
.set, .section-head {
  width: var(--column);
  font: var(--type-size) / var(--leading) var(--font-serif);
  font-kerning: none;
  font-variant-ligatures: none;
  letter-spacing: 0;
  text-rendering: geometricPrecision;
}

.line { height: var(--leading); white-space: nowrap }
.heading { font-weight: 700; text-align: center }
u { text-decoration: underline dotted 1px var(--muted-foreground); text-underline-offset: 0.2em; text-decoration-skip-ink: none }
del { color: var(--primary-text); text-decoration: line-through 1px }

.section-head {
  display: flex;
  gap: 0.75em;
  align-items: center;
  height: calc(2 * var(--leading));
  padding-top: calc(0.25 * var(--leading));
  font-size: calc(0.85 * var(--type-size));
  letter-spacing: 0.2em;
  text-transform: uppercase;
}

.section-head::before, .section-head::after { content: ""; flex: 1; border-top: var(--rule) }
.short-rule { height: var(--leading); background: linear-gradient(var(--foreground) 0 0) center / 20% 1px no-repeat }

.galley { width: var(--column); padding-bottom: calc(0.5 * var(--leading)); border-bottom: var(--hairline) }
