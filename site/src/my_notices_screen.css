.clippings { --type-size: 18px; display: grid; justify-content: space-between; margin-top: 2rem; grid-template-columns: repeat(auto-fill, var(--column)); gap: 3rem; padding: 0; list-style: none }
.clippings a { display: block; color: inherit; text-decoration: none }
.clippings .label { margin: 0 }
.clippings a:hover .label { text-decoration: underline }
.clippings .muted { margin-block: 0.125rem 0.25rem; font-size: 0.8125rem }
