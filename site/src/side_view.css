.side-view {
  --hull: #17395a;
  --inside: #f9fdff;
  --sky: #e9f3f9;
  --sea: #b5d9ed;
  --keel: 1.6rem;
  display: grid;
  overflow-x: auto;
  border-radius: var(--radius);
  container-type: inline-size;
  print-color-adjust: exact;
}

@media screen and (prefers-color-scheme: dark) {
  .side-view { --hull: #3b638a; --inside: #0d1822; --sky: #141f2a; --sea: #15324a }
}

.slice { padding: .4rem 1.5cqw .7rem; background: linear-gradient(to top, var(--sea) 4.2rem, var(--sky) 0); break-inside: avoid }
.topside { display: flex; align-items: center; justify-content: space-between; padding-right: 8cqw }
.topside p { position: sticky; left: .5rem; color: var(--muted-foreground); font-size: .875rem }
.topside b { color: var(--foreground) }
.wheelhouse { height: 2rem; margin-bottom: -1px; fill: var(--hull) }
.windows { fill: var(--sky) }

.hull { display: flex }
.bow, .stern { flex: none; background: var(--hull) }
.bow { width: max(.75rem, 14cqw - 2.4rem); margin-right: -1px; clip-path: polygon(0 0, 100% 0, 100% 100%, 80% 98%, 64% 90%, 52% 74%, 36% 42%) }
.stern { width: max(.4rem, 7cqw - 1.2rem); margin-left: -1px; clip-path: polygon(0 0, 100% 0, 90% 62%, 30% 92%, 0 100%) }
.bays {
  display: grid;
  flex: 1;
  grid-auto-columns: minmax(2.4rem, 1fr);
  grid-auto-flow: column;
  border-top: .4rem solid var(--hull);
  background: linear-gradient(to top, var(--hull) var(--keel), var(--inside) 0);
}

.column { display: flex; flex-direction: column; gap: 0; align-items: stretch; justify-content: end; min-width: 0; padding: 0; border-radius: 0; outline-offset: -2px }
.column:disabled { opacity: 1; cursor: default }
.column:enabled:hover { background: color-mix(in srgb, var(--primary) 14%, transparent) }
.levels { display: grid; flex: 1; gap: 2px; align-content: end; padding: .4rem max(1px, .5cqw) 2px }
.closed .levels { background: repeating-linear-gradient(135deg, var(--sea) 0 2px, transparent 2px 8px) }
.name { height: var(--keel); color: white; font-size: .85rem; font-weight: 600; line-height: var(--keel); text-align: center }
.highlighted .levels { background: color-mix(in srgb, var(--spotlight) 35%, transparent) }
.highlighted .name { background: var(--spotlight); color: var(--tub-ink) }

.tub, .free { height: 1.9rem; border-radius: 2px 2px 7px 7px }
.free { border: 1px dashed color-mix(in srgb, var(--foreground) 32%, transparent) }

/* The pale band along a tub's top is its ice. */
.tub {
  display: flex;
  gap: 0 .3em;
  align-items: center;
  justify-content: center;
  border-top: 4px solid color-mix(in srgb, var(--species) 35%, white);
  background-color: var(--species);
  box-shadow: 0 0 0 1px color-mix(in srgb, var(--species) 70%, var(--tub-ink));
  color: var(--tub-ink);
  font-size: .8rem;
  font-weight: 400;
  line-height: 1;
}
.in-the-way { background-image: repeating-linear-gradient(135deg, #fff9 0 3px, transparent 3px 8px); box-shadow: 0 0 0 2px var(--hazard) }
.incoming { outline: 2px dashed var(--foreground); animation: hover 1s ease-in-out infinite alternate }

.deck { display: flex; flex-wrap: wrap; gap: .4rem; align-items: center; justify-content: start; width: 100%; margin-bottom: .5rem; padding: .6rem .75rem; border-radius: var(--radius); background: var(--muted) }
.deck > b, .fullness { margin-right: .5rem }
.deck .tub { width: 4rem }

.key { display: flex; max-width: none; flex-wrap: wrap; gap: .25rem 1.5rem; margin-top: .5rem; font-size: .85rem }
.key .tub { display: inline-block; width: 1.6rem; height: 1rem; margin-right: .5rem; vertical-align: middle }

@keyframes hover { to { translate: 0 -4px } }
@media (prefers-reduced-motion) { .incoming { animation: none } }

/* In a narrow stack, a tub's day goes under its species. */
.levels { container: stack / inline-size }
@container stack (width < 3.6rem) { .tub { flex-direction: column; font-size: .72rem } }
