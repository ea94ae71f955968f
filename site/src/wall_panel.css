.wall-panel { display: grid; grid-template-columns: minmax(0, 1fr); gap: 0.7rem }
header { display: flex; align-items: center }
.title { display: flex; flex: 1; flex-wrap: wrap; align-items: center; gap: 0 0.5rem }
header button { flex: none; padding-inline: 0.4rem }
h2 { margin: 0; font: 600 1.3rem var(--font-heading) }
.invitation { margin: 0; font: italic 1.05rem/1.4 var(--font-heading); text-align: center }
