@import "stet/look";
@import "./desk.css";

/* Black ink on paper. The one color is a proofreader's red, for cuts and whatever needs the editor. */
@palette { color: #a8231a; gray: warm; buttons: ink }

/* Android has no Times. At this size, its serif takes about as much room. */
@font-face { font-family: "Noto Serif for Times"; src: local("Noto Serif"); size-adjust: 84% }

:root {
  --radius: 2px;
  --font-size: 15px;
  --font-serif: "Times New Roman", "Liberation Serif", Tinos, Times, "Noto Serif for Times", serif;
  --font-heading: var(--font-serif);
  --hairline: 1px solid var(--border);
  --rule: 1px solid var(--foreground);
}

/* A column is as wide as typeset.column_width, and all that's in one is a whole number of lines high. */
:root { --type-size: 16px }
:root, .large-type, .desk { --column: calc(16 * var(--type-size)); --leading: calc(1.25 * var(--type-size)) }
.large-type { --type-size: 20px }

h1 { font-size: clamp(1.75rem, 6vw, 2.25rem); overflow-wrap: anywhere; font-weight: 400; letter-spacing: -0.01em }
h2 { font: 400 1.5rem/1.25 var(--font-serif) }
.brand { font: 700 1.375rem var(--font-serif) }
main a:not(.button), main .link { color: inherit }
@media print { .shell > header { display: none } }
.account { color: inherit; text-decoration: none }

.label { font: 600 0.6875rem/1.4 var(--font-sans); letter-spacing: 0.12em; text-transform: uppercase }
.length { color: var(--muted-foreground); font-size: 0.8125rem; text-align: center }
.nothing { max-width: 34rem; font: italic 1.25rem/1.5 var(--font-serif); color: var(--muted-foreground) }
.cut { color: var(--primary-text) }

/* A screen's work, with a column of type beside it. */
main.page { padding-inline: max(1rem, (100% - 62rem) / 2); max-width: none }
.shell > header { padding-inline: max(1rem, (100% - 62rem) / 2) }
main.page > :is(h1, hgroup) { margin-bottom: 2rem }
form:has(.with-galley) { max-width: none }
.with-galley :is(section, aside) > * { margin-block: 0 }
.with-galley { display: grid; grid-template-columns: minmax(0, 1fr) auto; gap: 2.5rem 3.5rem; align-items: start }
.with-galley > aside { position: sticky; top: 5rem; display: grid; gap: 0.75rem; width: var(--column) }
@media (max-width: 52rem) {
  .with-galley { grid-template-columns: minmax(0, 1fr) }
  .with-galley > aside { position: static; justify-self: center }
}

/* A notice's offered passages, numbered in their sender's order. */
.passages { padding: 0; list-style: none; counter-reset: passage }
.passages li { display: flex; gap: 0.75rem; align-items: baseline; margin: 0; padding: 0.5rem 0; border-top: var(--hairline); counter-increment: passage }
.passages li::before { content: counter(passage); font-weight: 700 }
.passages q { flex: 1; font: 1.0625rem/1.3 var(--font-serif); overflow-wrap: anywhere }
.passages .cut q { text-decoration: line-through 1px }

/* Rows that can be dragged are divided by rules, and aren't boxed. */
.sortable { gap: 0 }
.sortable .sortable-row { border: 0; border-radius: 0; background: var(--background) }
.offers .sortable-row { padding: 0.375rem 0; border-bottom: var(--hairline) }

.sign-in > h2 { margin: 0 }
.sign-in { width: 100%; max-width: 24rem; margin-inline: auto }
.signed-out { visibility: hidden }
.sign-in-again { width: 26rem; border: 0; background: none; box-shadow: none }
.sign-in-again[open] { display: grid; gap: 1rem }
.sign-in-again > .row { order: -1 }
.sign-in-again::backdrop { background: var(--background) }
fieldset[name=code] { display: contents }
