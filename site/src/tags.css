.tags { display: flex; flex-wrap: wrap; gap: 0.2rem; margin: 0 0 0.55rem; padding: 0; list-style: none }
.tags:not(:has(li)) { display: none }

li {
  display: flex;
  gap: 0.25rem;
  padding: 0.12rem 0.35rem;
  border-radius: 3px;
  background: var(--wash);
  color: var(--tone, var(--pencil));
  font-size: 0.72rem;
  font-weight: 600;
  line-height: 1.25;
}
