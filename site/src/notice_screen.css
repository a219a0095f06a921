.story { --gap: 2.5rem }
.story > section { padding-top: 0.75rem; border-top: var(--rule) }
