@import "stet/look";

@palette { color: #27418f; gray: warm; buttons: ink }

/* Glass is judged against white paper, so the page stays light on a dark device. */
:root {
  --bench: #ece5d6;
  --paper: #fffdf7;
  --ink: #27231f;
  --pencil: #675f54;
  --rule: #d8cfbd;
  --feint: #bfd2e2;
  --pen: #27418f;
  --radius: 5px;
  --font-size: 15px;
  --font-heading: "Iowan Old Style", "Palatino Linotype", Palatino, Georgia, "Liberation Serif", serif;
  --font-typed: ui-monospace, Menlo, Consolas, "Liberation Mono", monospace;
  --lift: 0 1px 2px #4a3a1c24, 0 3px 10px #4a3a1c12;
}

:root:has(:modal) { overflow: hidden; scrollbar-gutter: stable }
html, body, .studio { background: var(--bench); color: var(--ink) }

/* The small capitals of a printed form. */
.typed {
  font: 600 0.7rem/1.4 var(--font-typed);
  letter-spacing: 0.07em;
  text-transform: uppercase;
  color: var(--pencil);
}

.handwriting { font: italic 1rem/1.2 var(--font-heading); color: var(--pen) }

/* A printed box, with a tick in pen that runs over its edge. */
.tick-box {
  appearance: none;
  position: relative;
  display: inline-block;
  flex: none;
  vertical-align: middle;
  width: 0.9rem;
  height: 0.9rem;
  margin: 0;
  border: 1.5px solid var(--pencil);
  border-radius: 1px;
  background: var(--paper);
}

.tick-box::before { content: none }

.tick-box:is(:checked, .is-ticked)::after {
  content: "";
  position: absolute;
  inset: -0.45rem -0.45rem -0.05rem -0.05rem;
  background: var(--pen);
  clip-path: polygon(0 58%, 11% 50%, 31% 73%, 58% 33%, 95% 0, 100% 5%, 64% 46%, 33% 100%);
}

/* The cut end of a bar. */
.dot {
  display: inline-block;
  flex: none;
  width: 0.85rem;
  height: 0.85rem;
  border-radius: 50%;
  background-image: radial-gradient(circle at 32% 28%, #fff9, #fff0 45%);
  box-shadow: inset 0 0 0 1px #0003;
}

/* High contrast mode would paint these backgrounds away. */
@media (forced-colors: active) {
  .dot, .tick-box::after { forced-color-adjust: none }
  .tick-box { --pen: CanvasText }
}

.tone-quiet { --tone: #22623a; --wash: #e2f0df }
.tone-moves_alike { --tone: #1f5580; --wash: #e1edf5 }
.tone-darkens { --tone: #6d4108; --wash: #f8e7c4 }
.tone-needs_clear { --tone: #14605f; --wash: #dff1ef }
.tone-cracked { --tone: #a81f1a; --wash: #fbe2dc }
.tone-untried { --tone: #57535f; --wash: #edebec }

.studio:has(.dock) .toasts { --toasts-inset: auto 1rem 4.25rem auto }
