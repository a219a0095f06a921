/* The desk sizes its type so that the tray and all the columns fit across the window. */
.desk {
  --type-size: round(down, clamp(13px, (100vw - 3rem) / ((var(--columns) + 1) * 19), 18px), 0.5px);
  --gutter: calc(1.5 * var(--type-size));
  display: grid;
  gap: 1.5rem;
  width: fit-content;
  max-width: 100%;
  min-width: min(100%, 44rem);
  margin-inline: auto;
  padding: 2rem 0.75rem 5rem;
}

.desk > header { display: flex; flex-wrap: wrap; gap: 1rem; align-items: end; justify-content: space-between; padding-inline: var(--gutter) }

.key { padding-inline: var(--gutter); color: var(--muted-foreground); font-size: 0.8125rem }
.key u { text-decoration: underline dotted 1px; text-underline-offset: 0.2em }

.board { display: grid; grid-auto-flow: column; grid-template-rows: auto auto 1fr; justify-content: start; overflow-x: auto; padding-bottom: 1rem }
.desk-column { display: grid; grid-row: span 3; grid-template-rows: subgrid; box-sizing: content-box; width: var(--column); padding-inline: var(--gutter) }
.desk-column > header { padding-top: 0.5rem; border-top: 2px solid var(--foreground) }
.desk-column h2.label { color: var(--muted-foreground) }
.fit { font: 1.5rem/1.3 var(--font-serif) }
.advice { display: grid; gap: 0.5rem; align-content: start; justify-items: start; min-height: 5.5rem; padding-block: 0.25rem 0.5rem; font-size: 0.8125rem; overflow-wrap: anywhere }
.advice p { margin: 0; color: var(--muted-foreground) }
.advice .accept { background: none; color: var(--primary-text); box-shadow: inset 0 0 0 1px currentColor }
.advice .accept:hover { background: color-mix(in srgb, currentColor 10%, transparent) }
.tray > header { border-color: var(--border) }

/* A column's foot is ruled off, and the lines that run over it are bracketed in red. */
.measure { position: relative; display: grid; min-height: calc(var(--depth) * var(--leading)); align-self: start }
.measure::before, .measure::after { content: ""; position: absolute; z-index: 1; pointer-events: none }
.measure::before { inset: 0 0 auto calc(-1 * var(--gutter)); height: calc(var(--depth) * var(--leading)); border-left: var(--hairline) }
.measure::after {
  inset: calc(var(--depth) * var(--leading)) -0.375rem auto;
  height: calc(var(--over) * var(--leading));
  border-top: var(--rule);
  background: color-mix(in srgb, var(--primary-text) 10%, transparent);
}

.board .sortable { min-height: calc(6 * var(--leading)); margin: 0; padding: 0; align-content: start }
.board .sortable-row { position: relative; display: block; min-height: 0; padding: 0; border: 0 }
.board .sortable-handle { position: absolute; top: calc(0.25 * var(--leading)); left: calc(-1 * var(--gutter)); width: var(--gutter); min-width: 0; height: 1.5rem; min-height: 0; margin: 0; padding: 0; opacity: 0 }
.board .sortable-row:is(:hover, :focus-within) .sortable-handle { opacity: 1 }
@media (hover: none) { .board .sortable-handle { opacity: 1 } }

.desk-notice { display: flow-root; cursor: pointer }
.desk-notice:hover .notice-body { background: var(--muted) }
.notice-body { position: relative }
.revised .set { color: var(--muted-foreground); box-shadow: -0.375rem 0 var(--background), -0.5rem 0 var(--primary-text) }
.margin-note { position: absolute; top: 0; left: 100%; display: grid; justify-items: center; width: var(--gutter); color: var(--muted-foreground); font: 0.6875rem / var(--leading) var(--font-sans) }
.margin-note svg { width: 0.75rem; height: 0.75rem }

/* On the desk, a note takes no room in a column, since it's at the foot of the divider. */
.note { font: 600 calc(0.65 * var(--type-size)) / calc(0.3 * var(--leading)) var(--font-sans); white-space: nowrap }
.notice-body .note { position: absolute; bottom: 100% }
.notice-body .whole { right: 0 }
.left-out .note, .not-sent { margin-left: 0.5rem }
.not-sent { font-size: 0.75rem }

.pile { max-height: max(70vh, 36rem); margin-inline: calc(-1 * var(--gutter)); padding-inline: var(--gutter); overflow: hidden auto; scrollbar-width: thin }
.waiting { padding-bottom: 1.75rem }
.column-buttons { display: flex; gap: 0.25rem; align-items: center; font-size: 0.75rem }
.column-buttons span { margin-right: auto; padding-right: 0.25rem }
.waiting .column-buttons { margin-top: 0.5rem }
.left-out, .named { margin-top: 0.5rem; padding: 0; list-style: none }
.left-out button, .named button { color: inherit; font: 1rem/1.5 var(--font-serif); text-align: left; white-space: normal }

/* A plan's columns have no foot, since its struck words still take their room. */
.plan > [role=tablist] { margin-inline: var(--gutter) }
.plan [role=tab] { display: grid; gap: 0; justify-items: start; height: auto; padding-block: 0.375rem }
.plan [role=tab] b { font: 1.25rem/1.3 var(--font-serif) }
.plan [role=tab] small { font-size: 0.875rem }
.plan .board { padding-right: 0.5rem }
.plan .key { contain: inline-size }
.plan > [role=tabpanel] { display: grid; grid-template-columns: minmax(0, 1fr); gap: 1.5rem; padding: 0 }
.plan [role=tabpanel] > *, .plan [role=tabpanel] p { margin-block: 0 }
.verdict, .no-plan, .plan .nothing { padding-inline: var(--gutter) }
.verdict { display: flex; flex-wrap: wrap; gap: 1rem; align-items: center; justify-content: space-between }
.no-plan { display: grid; gap: 0.75rem; max-width: 44rem }
.to-approve { color: var(--muted-foreground) }

/* A plan isn't drawn to its depth, so its notes can have a line of their own above the heading. */
.plan .notice-body:has(.note) { margin-top: var(--leading) }
.plan .notice-body .note { line-height: var(--leading) }

@media (max-width: 40rem) {
  .desk { --type-size: 18px; justify-content: center }
  .board { grid-auto-flow: row; grid-template-rows: none; row-gap: 0 }
  .desk-column { padding-bottom: 2rem }
  .advice, .board .tray .sortable { min-height: 0 }
  .measure::before { border: 0 }
}
