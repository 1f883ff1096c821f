.own {
  display: grid;
  grid-template-columns: minmax(0, 1fr);
  gap: 10px;
  padding: 14px 20px 16px;
  border: 1px solid var(--border);
  border-radius: 14px;
  outline: none;
  background: var(--card);
}

header { display: flex; justify-content: space-between; align-items: baseline }
h2 { margin: 0; font-size: 0.875rem; line-height: 1.4 }
p { margin: 0; max-width: none }

.own :global(:is(input, select)) { width: 100%; min-width: 0; text-overflow: ellipsis }

/* A reason makes its row taller, and that mustn't move a control out from under a click. */
.own :global(td) { vertical-align: top }

form { display: flex; flex-flow: row wrap; align-items: end; gap: 10px; max-width: none }
label { flex: 1 1 90px; min-width: 0 }
label.name { flex: 3 1 190px }
form button { align-self: end }
.reason { flex-basis: 100%; margin-top: 4px; font-size: 0.8rem; font-weight: 400; overflow-wrap: anywhere }

@media (width >= 560px) {
  .own :global(:is(td, th)) { padding-inline: 0 10px }
}

/* Where the rows aren't cards, the table pads every cell but the button's. */
@media (width > 48rem) {
  .own :global(td) { padding-block: 4px }
}

@media (width < 560px) {
  .own { padding: 12px }
  label.name, label.base { flex-basis: 100% }
  .own :global(td.base) { grid-column: 1 / -1; flex-basis: 100% }
}
