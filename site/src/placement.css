.advice { display: flex; gap: .9rem; align-items: center; line-height: 1.3 }
.advice p { color: var(--muted-foreground) }
.target {
  flex: none;
  min-width: 5rem;
  padding: .6rem;
  border-radius: var(--radius);
  background: var(--spotlight);
  color: var(--tub-ink);
  font-size: 2.25rem;
  text-align: center;
}
.risky .target { background: var(--hazard); color: white }
.others > * { flex: 1 1 10rem }
