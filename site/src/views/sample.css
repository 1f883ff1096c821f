/* This sheet only lays the sample out. A color, an opacity or a transition here would put
   something on the screen that hasn't been checked. */
.sample {
  display: grid;
  grid-template-columns: 8.8em minmax(0, 1fr);
  height: 100%;
  font-size: clamp(12px, 2.55cqw, 15px);
  line-height: 1.4;
}

.menu {
  display: flex;
  flex-direction: column;
  gap: 0.15em;
  padding: 1.2em 0.65em;
}

.logo {
  margin: 0.1em 0.45em 0.9em;
  font-size: 1.2em;
  font-weight: 700;
}

.item {
  padding: 0.5em 0.65em;
  border-radius: 0.55em;
  font-weight: 500;
}

.content {
  display: grid;
  align-content: start;
  gap: 0.9em;
  padding: 1.2em;
}

.heading {
  display: grid;
  grid-template-columns: 1fr auto;
  align-items: center;
  gap: 0.6em;
}

.lines { display: grid; align-content: start; gap: 0.25em }
.run { display: flex; flex-wrap: wrap; align-items: center; gap: 0.1em 0.5em }
.large { font-size: 1.6em; font-weight: 700; line-height: 1.15; letter-spacing: -0.02em }
.strong { font-weight: 600 }
u { text-underline-offset: 0.15em }
.item, .pill, .control { display: flex }
.frame { --corner: 0.8em }
.focused { --edge-width: 2px; margin: -1px }
.control { padding: 0.45em 0.85em }

.sales {
  display: grid;
  grid-template-columns: 1fr 1.15fr;
  align-items: center;
  gap: 0.8em;
  padding: 0.85em 1em;
}

.orders { overflow: hidden }

.order {
  display: grid;
  grid-template-columns: 1.05fr 1.8fr 0.95fr 1.3fr;
  align-items: center;
  gap: 0.4em;
  padding: 0.5em 1em;
}

.pill {
  width: fit-content;
  padding: 0.15em 0.7em;
  border-radius: 1em;
  font-size: 0.92em;
  font-weight: 600;
}

.form {
  display: grid;
  grid-template-columns: 1fr 1fr;
  gap: 0.55em 0.9em;
  padding: 0.85em 1em 1em;
}

.buttons { display: flex; flex-wrap: wrap; grid-column: 1 / -1; gap: 0.6em }
.in-form { grid-column: 1 / -1; margin-top: 0.35em }
.in-menu { width: 100%; margin-top: 0.5em }

.stacked { grid-template: auto 1fr / minmax(0, 1fr) }
.stacked .menu { flex-flow: row wrap; align-items: center; padding: 0.6em 0.7em }
.stacked .logo { margin-block: 0; margin-right: auto }
.stacked .item:nth-child(n + 5) { display: none }

@container (width < 420px) {
  .sample { grid-template: auto 1fr / minmax(0, 1fr) }
  .menu { flex-flow: row wrap; align-items: center; padding: 0.6em 0.7em }
  .logo { margin-block: 0; margin-right: auto }
  .item:nth-child(n + 5) { display: none }
}
