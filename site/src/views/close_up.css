.blinker { fill: var(--paper); opacity: 0.62 }

header,
footer { display: flex; align-items: baseline; justify-content: space-between; gap: 1rem }

.choices { display: grid; gap: 0.35rem }

.choice {
  --wash: var(--pink-wash);
  --chosen: var(--pink-light);
  justify-content: start;
  min-height: 2.1rem;
  padding: 0.15rem 0.7rem;
  border: 1.5px solid var(--blue);
  background: none;
  box-shadow: none;
  color: var(--overprint);
  font: italic 1.05rem var(--font-sans);
  text-align: start;
  white-space: normal;
  transition: box-shadow 0.5s, background-color 0.2s;
}

.choice.theirs { --wash: var(--yellow-wash); --chosen: var(--yellow); border-style: dashed }
.choice:hover { background: var(--wash) }
.choice[aria-pressed="true"] { background: var(--chosen) }

.choice.adrift[aria-pressed="true"] {
  background: var(--wash);
  box-shadow: 7px -4px 0 var(--wash), inset 7px -5px 0 var(--paper);
}

.verdict { flex: none; min-height: 2.7em }
.remembered { color: var(--pink-text); font-style: italic }
.look-here { position: absolute; top: 1.2rem; right: 1.2rem; display: grid }
.look-here .price { padding: 0.3rem 0.4rem 0.15rem; background: var(--paper); text-align: center }
.earlier { margin-left: auto }

/* Your minutes are repeated here only where the strip may have scrolled away. */
.tally { display: none; color: var(--pink-text); font-size: 0.9rem; line-height: 1.1 }

@media (max-width: 56rem) {
  .tally { display: block }

  /* It goes at the foot of the detail, whose top may be under the house. */
  .look-here { top: calc(min(48vw, 16rem) - 3.5rem) }
}

@media (pointer: coarse) {
  .choice { min-height: 2.5rem }
}

@media (min-width: 75rem) and (max-height: 46rem) {
  .choices { grid-template-columns: 1fr 1fr }
  .choice { font-size: 1rem }
}
