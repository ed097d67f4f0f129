@import "stet/look";

@palette { color: #14568c; gray: cool }

:root { --tub-ink: #10202e; --spotlight: #ffd23f; --hazard: #c9281c }

/* A species has the same color in light and dark, and each is pale enough for dark lettering. */
.species-cod { --species: #6db6f2 }
.species-haddock { --species: #f7cf4f }
.species-ling { --species: #86cf82 }
.species-tusk { --species: #e0a36e }
.species-wolffish { --species: #bba4f0 }
.species-redfish { --species: #fb8a80 }
.species-saithe { --species: #5ed6cc }
.species-halibut { --species: #f5aedb }
.species-other { --species: #b9c3cc }

.species-name { display: inline-flex; gap: .45em; align-items: center; font-weight: 600 }
.species-name::before {
  content: "";
  width: 1.2em;
  height: .85em;
  background: var(--species);
  clip-path: polygon(0 0, 100% 0, 88% 100%, 12% 100%);
}

/* The chart, with a panel to work in beside it. On a narrow screen the panel comes first. */
.workbench { display: grid; grid-template-columns: minmax(0, 1fr); gap: 1.5rem; align-items: start }
@media screen and (min-width: 900px) {
  .workbench { grid-template: auto 1fr / 21rem minmax(0, 1fr) }
  .workbench > .chart { grid-area: 1 / 2 / span 2 }
}
.workbench .card { --gap: .85rem }
.big { width: 100%; height: 3.25rem; font-size: 1.1rem; font-weight: 600 }

/* The stack to go to, in letters that can be read at arm's length. */
.advice { display: flex; gap: .9rem; align-items: center; line-height: 1.3 }
.advice p { color: var(--muted-foreground) }
.target {
  flex: none;
  min-width: 5rem;
  padding: .6rem;
  border-radius: var(--radius);
  background: var(--spotlight);
  color: var(--tub-ink);
  font-size: 2.25rem;
  text-align: center;
}
.risky .target { background: var(--hazard); color: white }

@media print { .screen-only { display: none } }

header > hgroup:has(~ .totals) { flex: 1 1 6rem }
.totals { display: flex; gap: 0 min(2rem, 4vw) }
.totals > div { display: flex; flex-direction: column-reverse; justify-content: flex-end; text-align: end }
.totals dt { color: var(--muted-foreground); font-size: .8rem }
.totals dd { margin: 0; font-size: 1.5rem; font-weight: 700; line-height: 1.1 }

/* Its room is kept while it's empty, so that the buttons below don't move as it comes and goes. */
.heavy { flex: none; width: 10.5rem; text-align: end }
.heavy .badge { font-size: 1rem; font-weight: 600 }
@media (min-width: 640px) { .heavy { margin-inline-end: 2rem } }

.gangway { display: grid; gap: 1.5rem; max-width: 26rem; margin: 0 auto; padding: 12dvh 1rem 2rem }
.gangway > hgroup { text-align: center }
.gangway .wordmark { display: flex; gap: .5rem; align-items: center; justify-content: center; color: var(--primary-text); font-size: 1.9rem; font-weight: 700 }
.gangway h1 { font-size: 1.25rem }
.me { color: inherit; text-decoration: none }

.sign-in { width: 100%; max-width: 24rem; margin-inline: auto }
.signed-out { visibility: hidden }
.sign-in-again { width: 26rem; border: 0; background: none; box-shadow: none }
.sign-in-again[open] { display: grid; gap: 1rem }
.sign-in-again > .row { order: -1 }
.sign-in-again::backdrop { background: var(--background) }
