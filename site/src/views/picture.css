.frame {
  grid-area: picture;
  display: grid;
  place-items: center;
  container-type: size;
}

.picture {
  position: relative;
  width: min(100cqw, 100cqh * 1220 / 660);
  container-type: inline-size;
  outline: none;
}

svg { display: block; width: 100%; overflow: visible }

.room-name {
  fill: var(--blue-text);
  stroke: var(--paper);
  stroke-width: 6;
  stroke-linejoin: round;
  paint-order: stroke;
  font: 700 12px var(--font-label);
  letter-spacing: 0.16em;
  text-transform: uppercase;
}

.hotspot {
  position: absolute;
  display: flex;
  align-items: end;
  justify-content: center;
  min-width: 0;
  min-height: 0;
  padding: 0;
  background: none;
  cursor: pointer;
}

.thing:hover,
.thing[aria-pressed="true"] {
  outline: 2px dashed var(--pink-text);
  outline-offset: -1px;
}

.hotspot:focus-visible { outline: 3px solid var(--overprint) }

.tag {
  padding: 0 0.5em;
  background: var(--paper);
  color: var(--overprint);
  font: 700 max(10px, 1.1cqw) / 1.3 var(--font-label);
  letter-spacing: 0.08em;
  text-transform: uppercase;
  white-space: nowrap;
}

.is-unexplained .tag::after { content: "?" }
.is-in_register .tag { background: var(--pink-light) }
.is-disowned .tag { background: var(--yellow) }

:is(.is-wrong_way, .is-unexplained_mark, .is-after_a_gap, .is-past_midnight) .tag {
  box-shadow: 0.45em -0.35em 0 var(--pink);
}

.shut { fill: #79b4f4; mix-blend-mode: multiply }

.latch { align-items: center }

.latch .tag {
  padding: 0.25em 0.6em;
  background: var(--overprint);
  color: white;
  animation: beckon 1.4s ease-in-out infinite alternate;
}

@keyframes beckon {
  from { rotate: -7deg }
  to { rotate: 4deg }
}
