.code { font-family: var(--mono) }

button {
  display: inline-flex;
  align-items: center;
  gap: 8px;
  margin: -4px -8px;
  padding: 4px 8px;
  border-radius: 8px;
}

button:hover, [aria-pressed=true] { background: var(--accent) }
.chip-of-color { width: 34px; height: 22px }
