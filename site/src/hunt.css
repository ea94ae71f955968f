.place-picker { width: 100%; border: 1px dashed var(--pen); background-color: var(--paper); color: var(--pen); font-size: 0.875rem }
.place-picker span { flex: 1; overflow: hidden; text-align: start; text-overflow: ellipsis }
.is-layer { font-weight: 600 }

.replace { min-height: 1.5rem; color: inherit; font-size: 0.8rem; text-decoration: underline }
.replace[aria-current="true"] { color: var(--pen); font-weight: 700 }

@media (pointer: coarse) {
  .replace { min-height: 2.25rem }
}
