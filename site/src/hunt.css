.place-picker { width: 100%; border: 1px dashed var(--pen); background-color: var(--paper); color: var(--pen); font-size: 0.875rem }
.place-picker span { flex: 1; overflow: hidden; text-align: start; text-overflow: ellipsis }
.is-layer { font-weight: 600 }
