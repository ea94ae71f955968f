.bar-form {
  width: min(56rem, 100vw - 1rem);
  max-width: none;
  height: calc(100dvh - 2rem);
  max-height: 64rem;
  padding: 0 clamp(0.8rem, 3vw, 2rem) 1.5rem;
  overflow-y: auto;
  border-radius: 3px;
  background: var(--paper);
}

.bar-form[open] { display: block }
.bar-form > * { margin-block: 0 }

header {
  position: sticky;
  top: 0;
  z-index: 5;
  display: flex;
  align-items: center;
  flex-wrap: nowrap;
  gap: 0.8rem;
  padding: 0.8rem 0 0.5rem;
  border-bottom: 4px double var(--ink);
  background: var(--paper);
}

.stamp {
  margin-inline-start: auto;
  padding: 0.1rem 0.5rem;
  border: 2px solid;
  border-radius: 3px;
  color: #b3372c;
  font: 700 0.95rem var(--font-typed);
  white-space: nowrap;
  rotate: -3deg;
}

.specimen {
  display: grid;
  grid-template-columns: 1fr min(15rem, 42%);
  align-items: center;
  padding-top: 0.4rem;
  border-bottom: 1px solid var(--feint);
}

h2 { margin: 0; font: italic 400 clamp(1.6rem, 5vw, 2.7rem)/1.15 var(--font-heading); color: var(--pen) }

.ruled { display: grid; grid-template-columns: min(8rem, 24%) 1fr; align-items: center; border-bottom: 1px solid var(--feint) }

.answers {
  display: flex;
  flex-wrap: wrap;
  align-items: center;
  gap: 0.4rem 0;
  height: 100%;
  padding: 0.5rem 0 0.5rem 0.9rem;
  border-inline-start: 1px solid #e09a92;
}

.choice { display: flex; align-items: center; gap: 0.5rem; width: max(20%, 7.9rem); font-size: 0.85rem; color: var(--pencil) }
.is-chosen { color: var(--pen); font-weight: 600 }
.outlook { justify-content: space-between; column-gap: 0.5rem }
.pins { display: flex; flex-wrap: wrap; gap: 0.4rem }
.pins :global(:disabled) { border: 1px dashed var(--rule); background: none; color: var(--pencil); opacity: 1 }
.outlook :global(ul.tags) { margin: 0 }

@media (max-width: 36rem) {
  .ruled { display: block; padding-top: 0.4rem }
  .answers { height: auto; padding-inline: 0; border: 0 }
  .choice { width: auto; min-width: 33%; padding-inline-end: 0.6rem; font-size: 0.78rem }
}
