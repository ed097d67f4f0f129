.turns { counter-reset: turn }
.turn { display: flex; flex: 1; gap: .75rem; align-items: center; counter-increment: turn }
.turn::before { content: counter(turn); color: var(--muted-foreground); font-variant-numeric: tabular-nums }
