/* A drawing says only how much ink each shape takes. The plate that it's on supplies the color. */
svg :is(.blue, .pink, .yellow) {
  fill: none;
  stroke: var(--ink);
  stroke-width: 2.2;
  stroke-linecap: round;
  stroke-linejoin: round;
}

.blue {
  --ink: var(--blue);
  --bare: var(--paper);
  --surface: var(--paper);
  --pale: url(#blue-pale);
  --tint: url(#blue-tint);
}

/* These two are printed over the blue, so for them white means no ink. */
.pink {
  --ink: var(--pink);
  --bare: white;
  --surface: #ffb3dc;
  --pale: url(#pink-pale);
  --tint: url(#pink-tint);
  mix-blend-mode: multiply;
}

.yellow {
  --ink: var(--yellow);
  --bare: white;
  --surface: #ffdf94;
  --pale: url(#yellow-pale);
  --tint: url(#yellow-tint);
  mix-blend-mode: multiply;
}

.blank { fill: var(--bare); stroke: none }
.paper { fill: var(--surface) }
.pale { fill: var(--pale) }
.tint { fill: var(--tint) }
.solid { fill: var(--ink) }
.flat { fill: var(--ink); stroke: none }
.unlined { stroke: none }
.knockout { stroke: var(--bare); stroke-width: 1.2 }
.missing * { fill: var(--bare); stroke: var(--bare) }
.missing .thick { fill: none }
.thin { stroke-width: 1.3 }
.thick { stroke-width: 4 }
.dashed { stroke-dasharray: 4 5 }
.faint { opacity: 0.35 }

.wallpaper { stroke: none; opacity: 0.26 }
.wallpaper.of-hall { fill: url(#paper-hall) }
.wallpaper.of-kitchen { fill: url(#paper-kitchen) }
.wallpaper.of-front_room { fill: url(#paper-front_room) }
.wallpaper.of-landing { fill: url(#paper-landing) }
.wallpaper.of-bathroom { fill: url(#paper-bathroom) }
.wallpaper.of-bedroom { fill: url(#paper-bedroom) }

/* A pattern stops working if its svg is `display: none`. */
.screens { position: absolute; width: 0; height: 0 }

.grainy { position: relative }

.grainy::after {
  content: "";
  position: absolute;
  inset: 0;
  background: url(./grain.svg);
  opacity: 0.8;
  pointer-events: none;
}

/* A plate lands askew, and slides home when it's right. No press is ever quite exact. */
.plate {
  translate: 13px -9px;
  transition: translate 1.1s cubic-bezier(0.6, 0, 0.2, 1.25);
  animation: land 1.1s cubic-bezier(0.6, 0, 0.2, 1.25);
}

.plate.yellow { translate: -8px -5px }
.plate.in-register { translate: 1.2px -0.8px }

@keyframes land {
  from { translate: 24px -18px }
}

.glow {
  transform-box: fill-box;
  transform-origin: center;
  animation: spread 1.2s 0.7s ease-out backwards;
}

@keyframes spread {
  from { opacity: 0; scale: 0.5 }
}

.front { transition: transform 0.7s ease-in-out }
.front .pink .paper { fill: var(--pink); fill-opacity: 0.85; transition: fill-opacity 0.6s 0.8s }
.ghostly .front .pink .paper { fill-opacity: 0 }
.ghostly .blue { stroke-dasharray: 3 6 }
.opening { stroke: none }
.door .opening { fill: var(--bare) }
.drawer .opening { fill: var(--ink) }
.door.opened .opening { stroke: var(--ink) }
[data-latch="stair_gate"] .opening { display: none }
.door.opened .front { transform: skewY(-24deg) scaleX(0.32) }
.drawer.opened .front { transform: translate(-4px, 13px) scale(1.1) }

/* The two trails run side by side, so that neither hides the other. */
.walker.you { --ink: var(--pink); --screen: url(#your-ink); translate: 0 6px }
.walker.them { --ink: #f7a400; --screen: url(#their-ink); translate: 0 -8px }
.cutout { fill: var(--paper); stroke: var(--paper); stroke-width: 7; stroke-linejoin: round }
.screened { fill: var(--screen) }
.features { fill: none; stroke: var(--overprint); stroke-width: 1.5; stroke-linecap: round }
.footprint { fill: var(--ink); animation: appear 0.3s backwards }
.footprint.faint { opacity: 0.5 }
.footprint.retraced { stroke: var(--overprint); stroke-width: 1; vector-effect: non-scaling-stroke }
.them .figure { translate: 0 10px }
.figure { animation: appear 0.9s 0.3s backwards }

@keyframes appear {
  from { opacity: 0 }
}
