.clippings { display: grid; grid-template-columns: repeat(auto-fill, var(--column)); gap: 3rem; padding: 0; list-style: none }
.clippings a { display: block; color: inherit; text-decoration: none }
.clippings a:hover .label { text-decoration: underline }
.clippings .muted { margin-bottom: 0.75rem; font-size: 0.8125rem }
.nothing { max-width: 34rem; font: italic 1.25rem/1.5 var(--font-serif); color: var(--muted-foreground) }
