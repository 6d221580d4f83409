.frame {
  grid-area: picture;
  display: grid;
  place-items: center;
  container-type: size;
}

.picture {
  position: relative;
  width: min(100cqw, 100cqh * 1220 / 660);
  container-type: inline-size;
  outline: none;
}

svg { display: block; width: 100%; overflow: visible }

.hotspot {
  position: absolute;
  display: flex;
  align-items: end;
  justify-content: center;
  min-width: 0;
  min-height: 0;
  padding: 0;
  background: none;
  cursor: pointer;
}

.thing:hover,
.thing[aria-pressed="true"] {
  outline: 2px dashed var(--pink-text);
  outline-offset: -1px;
}

.hotspot:focus-visible { outline: 3px solid var(--overprint) }

.tag {
  padding: 0 0.5em;
  background: var(--paper);
  color: var(--overprint);
  font: 700 max(10px, 1.1cqw) / 1.3 var(--font-label);
  letter-spacing: 0.08em;
  text-transform: uppercase;
  white-space: nowrap;
}

.room-name { position: absolute; padding: 0.2em 0.7em; background: none }

.is-unexplained .tag::after { content: "?" }
.is-in_register .tag { background: var(--pink-light) }
.is-disowned .tag { background: var(--yellow) }

:is(.is-wrong_way, .is-unexplained_mark, .is-after_a_gap, .is-past_midnight) .tag {
  box-shadow: 0.45em -0.35em 0 var(--pink);
}

.shut { fill: #79b4f4; mix-blend-mode: multiply }

.latch { align-items: center }

.latch .tag {
  padding: 0.25em 0.6em;
  background: var(--overprint);
  color: white;
  animation: beckon 1.4s ease-in-out infinite alternate;
}

@keyframes beckon {
  from { rotate: -7deg }
  to { rotate: 4deg }
}

@container (max-width: 44rem) {
  .tag { padding: 0 0.2em; font-size: max(9px, 1.5cqw); letter-spacing: 0; text-transform: none }
}

/* The street is cropped off, to give the rooms the whole width. */
@media (max-width: 56rem) {
  .frame {
    display: block;
    place-items: start;
    margin: 0 -0.75rem;
    overflow: clip;
    background: var(--paper);
    container-type: normal;
  }

  .picture { width: calc(100% * 1220 / 1061) }
}

@media (max-width: 56rem) and (orientation: portrait) {
  .frame { position: sticky; top: -10vw; z-index: 2 }

  /* The focus has to stop short of what stays of the picture, and of the clock. */
  .frame + :global(*) { scroll-margin-top: calc(var(--picture-cover) + 1vw) }
  .frame ~ :global(* *) { scroll-margin-top: calc(var(--picture-cover) + 2vw + var(--clock-height)) }
}
