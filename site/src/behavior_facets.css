.hint {
  margin: 0 0 0.8rem;
  padding: 0.6rem;
  border: 1px dashed #a99d84;
  border-radius: var(--radius);
  font: italic 1.05rem var(--font-heading);
  text-align: center;
  color: var(--pencil);
}

.behaviors {
  container-type: inline-size;
  margin-bottom: 0.8rem;
  border: 1.5px solid var(--ink);
  border-radius: var(--radius);
  background: var(--paper);
  box-shadow: 0 4px 14px #4a3a1c30;
}

.line { display: grid; grid-template-columns: minmax(9rem, 1.9fr) repeat(6, minmax(0, 1fr)) }
.line + .line { border-top: 1px solid var(--rule) }
.subject { display: flex; flex-wrap: wrap; align-items: center; align-content: center; gap: 0 0.4rem; padding: 0.25rem 0.7rem }
.name { font: 600 1rem/1.15 var(--font-heading) }
.name small { font: italic 0.8rem var(--font-heading); color: var(--pencil) }
.headings .subject { justify-content: space-between }
.fold { gap: 0.1rem; min-height: 1.5rem; font-size: 0.78rem; white-space: nowrap }
.heading, .cell { border-inline-start: 1px solid var(--rule) }

.heading {
  display: flex;
  flex-direction: column;
  align-items: center;
  gap: 0.15rem;
  padding: 0.4rem 0.15rem;
  background: var(--wash);
  color: var(--tone);
  font-size: 0.72rem;
  font-weight: 600;
  line-height: 1.15;
  text-align: center;
}

.cell :global(label.facet) { justify-content: center; height: 100%; min-height: 2rem; border-radius: 0 }
.cell :global(span.count) { min-width: 2ch; margin: 0; font-size: 0.9rem }

/* Here the catalog keeps these in sight, so they have to leave room for the cards. */
@media (min-width: 66rem) and (min-height: 40rem) {
  .behaviors { max-height: 36dvh; overflow-y: auto }
  .headings { position: sticky; top: 0; z-index: 1; background: var(--paper) }
}

@container (max-width: 32rem) {
  .line { grid-template-columns: repeat(6, minmax(0, 1fr)) }
  .subject { grid-column: 1 / -1 }
  .subject + * { border-inline-start: 0 }
}

@media (prefers-reduced-motion: no-preference) {
  .line { animation: arrive 0.9s }
}

@keyframes arrive {
  from { opacity: 0; background: #ffe98a }
  30% { opacity: 1; background: #ffe98a }
}
