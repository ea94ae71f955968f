/* Clear's warnings go above its button, so that she scrolls to them before she can press it. */
.forewarned { display: grid; gap: 0.3rem }
.forewarned :global(ul.tags) { margin: 0 }
.has-warning { padding: 0.4rem; border: 1px solid var(--rule); border-radius: var(--radius); background: var(--paper) }
.lead-in { margin: 0; font-size: 0.78rem; color: var(--pencil) }
