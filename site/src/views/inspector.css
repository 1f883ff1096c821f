aside {
  position: sticky;
  top: var(--inspector-top, 16px);
  display: grid;
  grid-template-columns: minmax(0, 1fr);
  grid-auto-rows: max-content;
  gap: 12px;
  max-height: calc(100dvh - var(--inspector-top, 16px) - 16px);
  padding: 14px;
  overflow-y: auto;
  overflow-wrap: anywhere;
  border: 1px solid var(--border);
  border-radius: 14px;
  outline: none;
  background: var(--card);
}

header, .editor { display: flex; justify-content: space-between; align-items: center; gap: 8px }
select { flex: 1; min-width: 0; text-overflow: ellipsis; font-size: 1.05rem; font-weight: 600 }
aside > .segmented { display: grid; grid-template-columns: 1fr 1fr; width: auto }
p { margin: 0 }
.close { display: none }

.shades { display: grid; grid-template-columns: repeat(11, 1fr); gap: 2px }
.shades button { height: 26px; min-height: 0; border-radius: 5px; box-shadow: inset 0 0 0 1px #8883 }

/* There's room for two lines, so that what's below stays still as the sentence changes. */
.origin { min-height: 2lh }

section { padding-top: 12px; border-top: 1px solid var(--border) }
h3 { margin: 0 0 4px; font-size: 0.875rem }

.neighbor {
  display: flex;
  align-items: center;
  gap: 10px;
  width: calc(100% + 12px);
  margin-inline: -6px;
  padding: 4px 6px;
  border-radius: 8px;
  text-align: start;
}

.neighbor:hover { background: var(--secondary) }
.name { flex: 1 }

/* With no room beside the previews, it's a sheet that leaves the top half of the window in use. */
@media (width < 1000px) {
  aside {
    position: fixed;
    z-index: 10;
    inset: auto 0 0 auto;
    width: min(100%, 440px);
    max-height: 48dvh;
    border-radius: 16px 16px 0 0;
    box-shadow: 0 -6px 30px #0004;
  }

  aside:not(.open) { display: none }
  .close { display: inline-flex }
}
