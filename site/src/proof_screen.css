.proof {
  --type-size: round(down, clamp(13px, (100vw - 4rem) / (var(--columns) * 18 + 5), 17px), 0.5px);
  --column: calc(16 * var(--type-size));
  --leading: calc(1.25 * var(--type-size));
  display: grid;
  grid-template-columns: minmax(0, 1fr);
  gap: 1.5rem;
  padding: 1.5rem 1rem 5rem;
}

.toolbar { display: flex; flex-wrap: wrap; gap: 0.5rem; align-items: center; width: min(100%, max(44rem, (var(--columns) * 18 + 4) * var(--type-size))); margin-inline: auto }
.toolbar p { flex: 1 1 14rem; margin: 0 }

.sheet { width: fit-content; max-width: 100%; margin-inline: auto; padding: calc(3 * var(--type-size)); border: var(--hairline); background: white; color: var(--foreground); overflow-x: auto }
.sheet header { display: grid; gap: 0.75rem; padding-top: 0.75rem; border-top: 3px double var(--foreground); contain: inline-size }
.sheet h1 { margin: 0 0 0.25em; font-size: min(calc(4 * var(--type-size)), calc(var(--columns) * 2.25 * var(--type-size))); line-height: 1; text-align: center }
.sheet header p { display: flex; flex-wrap: wrap; justify-content: space-between; gap: 0 1rem; margin: 0; padding-block: 0.375rem; border-block: 1px solid }

.page-columns { display: flex; width: max-content; margin-top: calc(0.5 * var(--leading)); padding-bottom: calc(0.5 * var(--leading)); border-bottom: 1px solid }
.page-column { box-sizing: content-box; width: var(--column); min-height: calc(var(--depth) * var(--leading)) }
.page-column + .page-column { margin-left: var(--type-size); padding-left: var(--type-size); border-left: var(--hairline) }

/* The mark takes no room: its words are at the foot of the divider, and its bar is in the gutter.
   That's a border, since a printer may leave out backgrounds and shadows. */
.unapproved { position: relative }
.unapproved::before { content: ""; position: absolute; inset: calc(-0.5 * var(--leading)) auto 0 calc(-0.5 * var(--type-size)); border-left: 2px solid var(--primary-text) }
.flag { position: absolute; bottom: 100%; color: var(--primary-text); font: 600 calc(0.65 * var(--type-size)) / calc(0.3 * var(--leading)) var(--font-sans); white-space: nowrap }

/* On paper, the type is as large as lets all the columns fit across A4 or Letter. */
@media print {
  .proof { --type-size: min(11pt, 180mm / (var(--columns) * 18)); padding: 0 }
  .toolbar { display: none }
  .sheet { padding: 0; border: 0; overflow: visible }
}
