.masthead {
  display: flex;
  justify-content: space-between;
  align-items: end;
  gap: 0 2rem;
  padding: 0 1.25rem;
  background: var(--ink);
  color: var(--paper);
}

hgroup { padding: 0.8rem 0 }
h1 { margin: 0; font: 600 1.65rem/1.15 var(--font-heading); color: inherit }
hgroup p { margin: 0; font: italic 1rem var(--font-heading); color: #d5cbb8 }
.rack { display: flex; flex: 0 1 44rem; align-items: end; gap: 0.4%; height: 3.4rem }

.rack i {
  flex: 1;
  border-radius: 4px 4px 0 0;
  background-image: linear-gradient(90deg, #0002, #fff6 30%, #fff0 55%, #0004);
}

main { padding: 1.25rem }
