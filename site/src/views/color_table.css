.code { font-family: var(--mono) }

button {
  display: flex;
  align-items: center;
  flex-wrap: wrap;
  justify-content: start;
  gap: 2px 8px;
  margin: -4px -8px;
  padding: 4px 8px;
  border-radius: 8px;
}

small { display: flex; align-items: center; gap: 3px; text-align: start }
button:hover, [aria-pressed=true] { background: var(--accent) }
.chip-of-color { width: 34px; height: 22px }
