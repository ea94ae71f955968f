.toolbar { display: flex; align-items: center; gap: 0.9rem; margin-bottom: 0.7rem }
.toolbar input { width: 12rem; min-width: 0; margin-inline-start: auto; background-color: var(--paper) }
.toolbar button { flex: none }
h2 { margin: 0; font: 600 1.3rem var(--font-heading); white-space: nowrap }
.no-bars { padding: 3rem 1rem; font: italic 1.15rem var(--font-heading); text-align: center }
.small-print { margin-top: 0.5rem; font-size: 0.8rem; color: var(--pencil) }

.cards {
  display: grid;
  grid-template-columns: repeat(auto-fill, minmax(9.9rem, 1fr));
  gap: 0.7rem;
  margin: 0;
  padding: 0;
  list-style: none;
}

.bar-card {
  position: relative;
  display: flex;
  flex-direction: column;
  padding: 0.6rem 0.7rem 0.7rem;
  border-radius: var(--radius);
  background: var(--paper);
  box-shadow: var(--lift);
}

.stock { position: absolute; top: 0.4rem; right: 0.55rem; font-weight: 400 }
h3 { margin: -0.8rem 0 0; font: 600 1.1rem/1.25 var(--font-heading) }
.bar-card:hover { box-shadow: 0 2px 4px #4a3a1c30, 0 8px 20px #4a3a1c28 }
.opener { all: unset; cursor: pointer }
.opener:hover { text-decoration: underline }

/* The name's button covers the whole card. */
.opener::after { content: ""; position: absolute; inset: 0; border-radius: var(--radius) }
.opener:focus-visible::after { outline: 2px solid var(--pen); outline-offset: 2px }

.traits { margin: 0.1rem 0 0.5rem; font-size: 0.75rem; line-height: 1.35; color: var(--pencil) }
.is-pinned { outline: 2px solid var(--ink); outline-offset: -1px }
.pins { position: relative; display: grid; gap: 0.3rem; margin-top: auto }

.pins :global(button) {
  gap: 0.25rem;
  height: auto;
  padding: 0.2rem;
  border: 1px solid var(--rule);
  background: none;
  box-shadow: none;
  font-size: 0.8rem;
  line-height: 1.15;
  white-space: normal;
}

/* A disabled button gives a reason, which has to be legible. */
.pins :global(button:disabled) { border-style: dashed; color: var(--pencil); opacity: 1 }
.pins :global(button:disabled svg) { display: none }
.pins :global(button:hover:enabled) { background: var(--ink); color: var(--paper) }
.in-wall { margin: 0 0 0.55rem; color: var(--ink) }

/* Where there's room, the facets stay in sight too, since she may be far down the shelf when a pin
   makes them appear. */
.hunt-controls { display: contents }

@media (min-width: 66rem) and (min-height: 40rem) {
  .hunt-controls { display: block; position: sticky; top: 0.4rem; z-index: 2; background: var(--bench) }
}

/* This keeps a focused button clear of the facets that stick to the top. */
.bar-card :global(button) { scroll-margin-block: calc(42dvh + 2.5rem) 4rem }
