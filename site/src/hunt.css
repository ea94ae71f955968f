.place-picker { width: 100%; border: 1px dashed var(--pen); background-color: var(--paper); color: var(--pen); font-size: 0.875rem }
.place-picker span { flex: 1; overflow: hidden; text-align: start; text-overflow: ellipsis }
.is-layer { font-weight: 600 }

.place-reminder { position: sticky; top: 0.4rem; z-index: 2 }

.place-reminder p {
  display: flex;
  align-items: center;
  gap: 0.5rem;
  margin: 0 0 0.35rem;
  padding: 0.25rem 0.3rem 0.25rem 0.7rem;
  border: 1px solid var(--pen);
  border-radius: var(--radius);
  background: #e6ebf8;
  box-shadow: var(--lift);
  color: var(--pen);
  font-size: 0.875rem;
  font-weight: 600;
  line-height: 1.2;
}

.place-reminder span { flex: 1 }
.place-reminder button { flex: none; background: var(--paper) }

.replace { min-height: 1.5rem; color: inherit; font-size: 0.8rem; text-decoration: underline }
.replace[aria-current="true"] { color: var(--pen); font-weight: 700 }

@media (pointer: coarse) {
  .replace { min-height: 2.25rem }
}
