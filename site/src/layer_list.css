.layers { display: grid; gap: 0; margin: 0; padding: 0; border-top: 1px solid var(--rule) }

.layers :global(li) {
  margin: 0;
  padding: 0;
  border: 0;
  border-bottom: 1px solid var(--rule);
  border-radius: 0;
  background: var(--paper);
}

.layer { display: flex; flex: 1; align-items: center; gap: 0.55rem }
.layer-name { flex: 1; font: 600 1.05rem var(--font-heading); text-align: start }
