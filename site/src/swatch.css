.swatch { display: block; width: 100% }
.lines { stroke: var(--ink); stroke-width: 1.5 }
.rounding { stroke: #0003; stroke-width: 0.7 }
.cut-end { stroke: #fff7; stroke-width: 0.9; filter: brightness(0.9) }
.gleam { stroke: #fffc; stroke-width: 2; stroke-linecap: round }

/* Light that gets through a bar throws its color on the paper. */
.shadow { filter: blur(4px); opacity: 0.5 }
.is-opaque .shadow { fill: #3a2e1c; opacity: 0.35 }
.is-opal .glass { opacity: 0.9 }
.is-opal .gleam { stroke-width: 7; opacity: 0.6; filter: blur(2px) }
.is-transparent .glass { opacity: 0.7 }

/* A browser ignores gradients that are inside `display: none`. */
.gradients { position: absolute; width: 0; height: 0 }

.swatch-key {
  display: grid;
  grid-template-columns: 6.5rem 1fr;
  align-items: center;
  gap: 0.6rem;
  margin: 1.25rem 0 0;
  padding-top: 1rem;
  border-top: 1px solid var(--rule);
}

figcaption { display: grid; margin: 0; font-size: 0.8rem; line-height: 1.4; color: var(--pencil) }
