.dock {
  position: fixed;
  inset: auto 0 0;
  z-index: 3;
  display: flex;
  gap: 0.5rem;
  padding: 0.55rem 0.75rem;
  background: var(--ink);
}

.dock button { background: var(--paper); color: var(--ink); white-space: nowrap }
.wall-button { flex: 1 }
.dots { display: flex }
.drawer { background: var(--paper) }
.done { position: sticky; bottom: 0; width: 100% }
