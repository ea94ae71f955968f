.pairings-top { display: flex; flex-wrap: wrap; align-items: center; justify-content: space-between; gap: 0.5rem; margin-top: 0.9rem }

/* With a height of its own, the table keeps its headings above the boxes as it scrolls. */
.past { --border: var(--feint); max-height: min(100dvh - 12rem, 54rem); font-size: 0.85rem }
.past :global(tr) { --row-background: var(--paper) }
.past :global(th) { background: var(--paper); font-size: 0.8rem }
.past :global(tr:has(.pinned)) { --row-background: #fdf3c9 }
.partner { display: flex; align-items: center; gap: 0.55rem; text-align: start }
.partner b { font: 600 1rem/1.1 var(--font-heading) }
.partner:hover b { text-decoration: underline }
.pinned { display: block; font-size: 0.7rem; line-height: 1.1; color: var(--pencil) }
.note { display: flex; align-items: center; justify-content: space-between; overflow-wrap: anywhere }
.discard { flex: none }
.strangers { display: grid; grid-template-columns: repeat(auto-fill, minmax(9.5rem, 1fr)) }
.strangers button { justify-content: start; min-height: 2.2rem; border-bottom: 1px solid var(--feint); border-radius: 0 }
.partner :global(svg) { flex: none }

/* On a phone the rows are cards, whose labels sit in the cells' padding. */
@media (width > 48rem) {
  .past :global(:is(td, th)) { padding: 0.3rem 0.45rem }
}
