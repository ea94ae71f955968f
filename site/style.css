@import "stet/look";

@palette { color: #27418f; gray: warm; buttons: ink }

/* Glass is judged against white paper, so the page stays light on a dark device. */
:root {
  --bench: #ece5d6;
  --paper: #fffdf7;
  --ink: #27231f;
  --pencil: #675f54;
  --rule: #d8cfbd;
  --pen: #27418f;
  --radius: 5px;
  --font-size: 15px;
  --font-heading: "Iowan Old Style", "Palatino Linotype", Palatino, Georgia, "Liberation Serif", serif;
  --font-typed: ui-monospace, Menlo, Consolas, "Liberation Mono", monospace;
  --lift: 0 1px 2px #4a3a1c24, 0 3px 10px #4a3a1c12;
}

body { background: var(--bench); color: var(--ink) }

/* The small capitals of a printed form. */
.typed {
  font: 600 0.7rem/1.4 var(--font-typed);
  letter-spacing: 0.07em;
  text-transform: uppercase;
  color: var(--pencil);
}
