.dimensions { display: grid; grid-template-columns: repeat(3, 1fr); align-items: start; max-width: 32rem }
.dimensions > button { grid-column: 1 / -1; justify-self: start }
.deck-limit { max-width: 32rem }
.deck-limit > button { align-self: start; justify-self: start }

.from-above {
  display: flex;
  gap: .5rem;
  align-items: center;
  padding: 1.25rem .5rem;
  border: 3px solid var(--primary-text);
  border-radius: min(7rem, 10vw) 1rem 1rem min(7rem, 10vw) / 50% 1rem 1rem 50%;
}
.end-label { padding: 0 min(1.75rem, 2vw); color: var(--muted-foreground); writing-mode: vertical-rl }
/* Seen from above with the bow on the left, the port side is at the bottom. */
.places { display: flex; flex: 1; flex-direction: column-reverse; gap: .5rem; overflow-x: auto }
.places > div { display: flex; gap: .5rem }
.place { flex: 1 0 6.75rem; padding: .4rem; border-radius: var(--radius); background: var(--muted); text-align: center }
.place.unusual { background: color-mix(in srgb, var(--primary) 22%, var(--background)) }
.place.closed { background: repeating-linear-gradient(135deg, var(--border) 0 3px, transparent 3px 9px) }
