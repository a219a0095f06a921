.clippings { display: grid; grid-template-columns: repeat(auto-fill, var(--column)); gap: 3rem; padding: 0; list-style: none }
.clippings a { display: block; color: inherit; text-decoration: none }
.clippings a:hover .label { text-decoration: underline }
.clippings .muted { margin-bottom: 0.75rem; font-size: 0.8125rem }
