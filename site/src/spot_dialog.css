.held { margin: 0; padding: 0; list-style: none }
.held > li { --gap: .6rem; padding: .85rem 0; border-top: 1px solid var(--border) }
