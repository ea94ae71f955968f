.cross-section { display: block; width: 100%; max-width: 26rem; margin-inline: auto }
text { font: 600 9px var(--font-typed); letter-spacing: 0.04em; fill: var(--pencil) }

.ground { fill: #4a3a1c55; filter: blur(2px) }
.bare { fill: #f5f4ec }
.outline { stroke: #27231f80; stroke-width: 0.7 }
.gleam { fill: none; stroke: #fff9; stroke-width: 4; stroke-linecap: round }
.skin { isolation: isolate }
.is-opal { opacity: 0.8 }
.is-transparent { opacity: 0.75; mix-blend-mode: multiply }
.loupe { fill: none; stroke: var(--ink); stroke-width: 1.2 }
.leader { fill: none; stroke: var(--pencil); stroke-width: 0.5 }

.place-mark { fill: none }
.next { stroke: var(--pen); stroke-dasharray: 3 3 }
.pointer { fill: var(--pen) }

/* Inside the wall, the mark has to show on any color. */
.is-inside .halo { stroke: var(--paper); stroke-width: 4 }
.is-inside .next { stroke-width: 2; stroke-dasharray: 5 3 }

.stain { fill: none; stroke: #2c1607; stroke-width: 5; filter: drop-shadow(-3px 0 2px #4d2708) drop-shadow(3px 0 2px #4d2708) }
.crack { fill: none; stroke: #fff; stroke-width: 2.2; filter: drop-shadow(0 1.2px 0 #000) drop-shadow(0 -0.8px 0 #000) }
.doubt path { fill: none; stroke: var(--pencil); stroke-dasharray: 2 2 }
.doubt circle { fill: var(--paper); stroke: var(--pencil); stroke-width: 0.7 }

@media (prefers-reduced-motion: no-preference) {
  .band { transform-box: fill-box; animation: gather 0.7s ease-out }
  .band path, .halo, .next, .stain { transition: d 0.4s, fill 0.4s }
}

/* A new layer spreads outward, glowing as if from the furnace. */
@keyframes gather {
  from { transform: scaleX(0.3); filter: sepia(1) saturate(8) brightness(1.5) hue-rotate(-25deg) }
  50% { transform: none }
}
