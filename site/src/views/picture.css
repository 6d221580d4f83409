.picture { grid-area: picture }

svg { display: block; width: 100%; overflow: visible }

.room-name {
  fill: var(--blue-text);
  stroke: var(--paper);
  stroke-width: 7;
  paint-order: stroke;
  font: 700 12px var(--font-label);
  letter-spacing: 0.16em;
  text-transform: uppercase;
}
