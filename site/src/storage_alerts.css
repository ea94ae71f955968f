.unreadable, .unsaved { padding: 0.6rem 1.25rem; background: var(--wash); border-bottom: 1px solid var(--tone) }
p { margin: 0 0 0.25rem }
strong { color: var(--tone) }
ul { display: grid; gap: 0.4rem; margin: 0.4rem 0 0; padding: 0 }
li { display: flex; align-items: center; gap: 0.75rem }
code { min-width: 0; overflow-wrap: anywhere; background: var(--paper) }
button { flex: none; border: 1px solid var(--tone); background: var(--paper) }
