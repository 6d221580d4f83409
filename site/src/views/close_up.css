.blinker { fill: var(--paper); opacity: 0.62 }

/* The search has a column of its own. The height is the same without it, so the choices hold still. */
.glance {
  --heading: 2.3rem;
  display: grid;
  flex: 0 1 calc(14.5rem + var(--heading));
  grid-template: "detail search" minmax(0, 1fr) "heading heading" var(--heading) / minmax(0, 1fr) auto;
  min-height: calc(6rem + var(--heading));
}

.glance :global(.detail) { grid-area: detail; height: auto; min-height: 0 }
.glance header { grid-area: heading; align-self: end }
.look-here { grid-area: search; display: grid; align-content: center; gap: 0.5rem; width: 7.25rem; margin-left: 0.6rem }
.look-here .press { padding: 0.2rem 0.3rem; letter-spacing: 0.04em; white-space: normal }
.look-here .price { text-align: center }

/* If it were any narrower for its height, it would crop off a thing that stands by a wall. */
.glance:has(.look-here) :global(.detail) { align-self: center; width: 100%; max-height: 100%; aspect-ratio: 5 / 3 }

header,
footer { display: flex; align-items: baseline; justify-content: space-between; gap: 1rem }

.choices { display: grid; gap: 0.35rem }

.choice {
  --wash: var(--pink-wash);
  --chosen: var(--pink-light);
  justify-content: start;
  min-height: 2.1rem;
  padding: 0.15rem 0.7rem;
  border: 1.5px solid var(--blue);
  background: none;
  box-shadow: none;
  color: var(--overprint);
  font: italic 1.05rem var(--font-sans);
  text-align: start;
  white-space: normal;
  transition: box-shadow 0.5s, background-color 0.2s;
}

.choice.theirs { --wash: var(--yellow-wash); --chosen: var(--yellow); border-style: dashed }
.choice:hover { background: var(--wash) }
.choice[aria-pressed="true"] { background: var(--chosen) }

.choice.adrift[aria-pressed="true"] {
  background: var(--wash);
  box-shadow: 7px -4px 0 var(--wash), inset 7px -5px 0 var(--paper);
}

.verdict { flex: none; min-height: 2.7em }
.remembered { color: var(--pink-text); font-style: italic }
.earlier { margin-left: auto }

/* Your minutes are repeated here only where the strip may have scrolled away. */
.tally { display: none; color: var(--pink-text); font-size: 0.9rem; line-height: 1.1 }

@media (max-width: 56rem) {
  .tally { display: block }
  .glance { flex: none; height: calc(min(48vw, 16rem) + var(--heading)) }

  /* It goes by the foot of the detail, whose top may be under the house. */
  .look-here { align-self: end }
}

@media (pointer: coarse) {
  .choice { min-height: 2.5rem }
}

@media (min-width: 75rem) and (max-height: 46rem) {
  .choices { grid-template-columns: 1fr 1fr }
  .choice { font-size: 1rem }
}

/* On a phone the picture shrinks and the choices pair up, to leave room for the caption. */
@media (max-width: 36rem) {
  :global(.leaf):has(.glance) { gap: 0.4rem }

  .glance {
    grid-template: "detail heading" auto "detail search" 1fr / 10rem minmax(0, 1fr);
    column-gap: 0.6rem;
    height: auto;
    min-height: 6.1rem;
  }

  .glance header { flex-wrap: wrap; gap: 0 0.5rem }
  .glance h2 { font-size: 1.25rem }
  .look-here { gap: 0.2rem; width: auto; margin: 0 }
  .choices { grid-template-columns: 1fr 1fr }
  .choice { padding-inline: 0.5rem; font-size: 1rem }
}
