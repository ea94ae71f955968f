.wall-panel { display: grid; grid-template-columns: minmax(0, 1fr); gap: 0.7rem }
header { display: flex; align-items: center }
.title { display: flex; flex: 1; flex-wrap: wrap; align-items: center; gap: 0 0.5rem }
.alarm { padding: 0 0.35rem; border-radius: 3px; background: var(--wash); color: var(--tone); font-size: 0.8rem; font-weight: 600 }
header button { flex: none; padding-inline: 0.4rem }
h2 { margin: 0; font: 600 1.3rem var(--font-heading) }
.invitation { margin: 0; font: italic 1.05rem/1.4 var(--font-heading); text-align: center }

.layers { display: grid; gap: 0; margin: 0; padding: 0; border-top: 1px solid var(--rule) }

.layers :global(li) {
  margin: 0;
  padding: 0;
  border: 0;
  border-bottom: 1px solid var(--rule);
  border-radius: 0;
  background: var(--paper);
}

.layer { display: flex; flex: 1; align-items: center; gap: 0.55rem }
.layer-name { flex: 1; font: 600 1.05rem var(--font-heading); text-align: start }

.notices { display: grid; gap: 0.4rem; margin: 0; padding: 0; list-style: none }

.notice {
  display: grid;
  grid-template-columns: auto 1fr;
  gap: 0.5rem;
  padding: 0.55rem 0.65rem;
  border-radius: var(--radius);
  background: var(--wash);
  color: var(--tone);
  font-size: 0.875rem;
  line-height: 1.3;
}

.notice small { display: block; margin-top: 0.15rem; font-size: 0.8rem; color: var(--ink) }
.notice button { margin-top: 0.4rem }
.notice button, .notice :global(div.forewarned button) { border: 1px solid var(--tone); background: var(--paper) }
.notice :global(div.forewarned) { width: fit-content; margin-top: 0.4rem }
.replacements { display: flex; flex-wrap: wrap; gap: 0 0.9rem; margin-top: 0.2rem }
.remark { margin: 0 }
