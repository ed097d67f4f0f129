.species-buttons { display: grid; grid-template-columns: repeat(3, 1fr); gap: .5rem }
.species-buttons > button {
  flex-direction: column;
  gap: 0;
  height: 3.5rem;
  padding: 0;
  border: 0;
  border-bottom: 5px solid var(--species);
  background: color-mix(in srgb, var(--species) 24%, var(--card));
  line-height: 1.25;
}
.species-buttons span { font-size: .78rem; font-weight: 400 }
.species-buttons > [aria-pressed=true] { background: var(--species); box-shadow: 0 0 0 3px var(--foreground); color: var(--tub-ink) }

.catch-day > select { grid-column: 2 }
.catch-day { grid-template-columns: auto 1fr; gap: .75rem; align-items: center }
