.turns { columns: 20rem; column-gap: 2rem }
.turn { margin-bottom: 1.5rem; break-inside: avoid }
.turn h3 { display: flex; align-items: baseline; justify-content: space-between; padding-bottom: .35rem; border-bottom: 3px solid var(--species); break-after: avoid }
.turn small { color: var(--muted-foreground); font-weight: 400; white-space: nowrap }
.turn ol { margin: 0; padding: 0; list-style: none }
.turn li { display: flex; gap: .5rem; align-items: center; justify-content: space-between; margin: 0; padding: .35rem .5rem; border-bottom: 1px solid var(--border); break-inside: avoid }
.turn li p { margin: 0 }
.turn li b { display: inline-block; width: 2.4rem }
.aside { background: color-mix(in srgb, var(--hazard) 12%, transparent); font-weight: 600 }
.turn .buries { display: block; margin-left: 2.65rem; color: var(--foreground) }
