.turns { counter-reset: turn }
.turn { display: flex; flex: 1; gap: .75rem; align-items: center; counter-increment: turn }
.turn::before { content: counter(turn); color: var(--muted-foreground); font-variant-numeric: tabular-nums }

/* It stays in the window, and above a phone's links. Of the look's bars, 3.25rem is the top one. */
.save-bar {
  position: sticky;
  bottom: calc(var(--look-bars) - 3.25rem + .25rem);
  z-index: 1;
  padding: .6rem .75rem;
  border-color: var(--spotlight);
  box-shadow: 0 2px 12px rgb(0 0 0 / .25);
  --gap: .5rem;
}
@media screen and (min-width: 900px) { .save-bar { width: 21rem } }
