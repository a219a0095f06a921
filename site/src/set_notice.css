/* The widths in share/times.stet are those of bare letters, with no kerning or ligatures. */
.set, .section-head {
  width: var(--column);
  font: var(--type-size) / var(--leading) var(--font-serif);
  font-kerning: none;
  font-variant-ligatures: none;
  letter-spacing: 0;
  text-rendering: geometricPrecision;
}

.line { height: var(--leading); white-space: nowrap }
.heading { font-weight: 700; text-align: center }
u { text-decoration: underline dotted 1px var(--primary-text); text-underline-offset: 0.2em; text-decoration-skip-ink: none }
del { color: var(--primary-text); text-decoration: line-through 1px }

.section-head {
  height: calc(1.3 * var(--leading));
  margin-block: calc(0.4 * var(--leading)) calc(0.3 * var(--leading));
  border-block: var(--rule);
  font-size: calc(0.8 * var(--type-size));
  line-height: calc(1.3 * var(--leading) - 1px);
  letter-spacing: 0.2em;
  text-align: center;
  text-transform: uppercase;
}

.short-rule { height: var(--leading); background: linear-gradient(var(--foreground) 0 0) center / 20% 1px no-repeat }

.galley { width: var(--column); padding-bottom: calc(0.5 * var(--leading)); border-bottom: var(--hairline) }
