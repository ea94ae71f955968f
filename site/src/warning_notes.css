.alarm { padding: 0 0.35rem; border-radius: 3px; background: var(--wash); color: var(--tone); font-size: 0.8rem; font-weight: 600 }
.notices { display: grid; gap: 0.4rem; margin: 0; padding: 0; list-style: none }

.notice {
  display: grid;
  grid-template-columns: auto 1fr;
  gap: 0.5rem;
  padding: 0.55rem 0.65rem;
  border-radius: var(--radius);
  background: var(--wash);
  color: var(--tone);
  font-size: 0.875rem;
  line-height: 1.3;
}

.notice small { display: block; margin-top: 0.15rem; font-size: 0.8rem; color: var(--ink) }
.notice button { margin-top: 0.4rem }
.notice button, .notice :global(div.forewarned button) { border: 1px solid var(--tone); background: var(--paper) }
.notice :global(div.forewarned) { width: fit-content; margin-top: 0.4rem }
.replacements { display: flex; flex-wrap: wrap; gap: 0 0.9rem; margin-top: 0.2rem }
