.trait-facets { columns: 9.5rem; column-gap: 0.75rem }
fieldset { display: block; min-width: 0; margin: 0 0 0.85rem; padding: 0; border: 0; break-inside: avoid }
legend { width: 100%; margin: 0 0 0.2rem; padding: 0 0 0.15rem; border-bottom: 1px solid #bdb29b }

.facet {
  display: flex;
  align-items: center;
  gap: 0.5rem;
  min-height: 1.55rem;
  margin: 0;
  padding: 0 0.3rem;
  border-radius: 3px;
  font-size: 0.875rem;
  font-weight: 400;
  cursor: pointer;
}

.facet:hover { background: #27418f12 }
.facet:has(:checked) { background: #27418f1f; color: var(--pen); font-weight: 600 }
.facet.is-zero:not(:has(:checked)) { opacity: 0.5 }
.wording { display: contents }
.count { margin-inline-start: auto; font: 0.8rem var(--font-typed) }

@media (pointer: coarse) {
  .facet { min-height: 2.25rem }
}
