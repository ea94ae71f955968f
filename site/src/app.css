.masthead {
  display: flex;
  justify-content: space-between;
  align-items: end;
  gap: 0 2rem;
  padding: 0 1.25rem;
  background: var(--ink);
  color: var(--paper);
}

hgroup { padding: 0.8rem 0 }
h1 { margin: 0; font: 600 1.65rem/1.15 var(--font-heading); color: inherit }
hgroup p { margin: 0; font: italic 1rem var(--font-heading); color: #d5cbb8 }
.rack { display: flex; flex: 0 1 44rem; align-items: end; gap: 0.4%; height: 3.4rem }

.rack i {
  flex: 1;
  border-radius: 4px 4px 0 0;
  background-image: linear-gradient(90deg, #0002, #fff6 30%, #fff0 55%, #0004);
}

@media (max-width: 44rem) {
  .masthead { display: block; padding: 0 0.75rem }
  .rack { height: 1.3rem }
}

main.is-wide {
  display: grid;
  grid-template-columns: 13.5rem minmax(0, 1fr) clamp(21rem, 27vw, 28rem);
  align-items: start;
}

.rail { position: sticky; top: 0; max-height: 100dvh; padding: 1.1rem 1.25rem; overflow-y: auto }
.shelf { padding: 1rem 0.75rem 5rem; outline: none }
.is-wide .shelf { padding: 1rem 1.25rem 2rem 0 }

.wall {
  position: sticky;
  top: 0;
  height: 100dvh;
  padding: 1rem 1.25rem;
  overflow-y: auto;
  outline: none;
  background: var(--paper);
  box-shadow: var(--lift);
}
