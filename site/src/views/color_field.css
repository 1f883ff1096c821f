.color-field { position: relative; display: flex; gap: 8px }

input[type=color] {
  flex: none;
  width: 44px;
  height: 36px;
  padding: 0;
  overflow: hidden;
  border: 1px solid var(--input);
  border-radius: 8px;
  cursor: pointer;
}

input::-webkit-color-swatch-wrapper { padding: 0 }
input::-webkit-color-swatch { border: 0; border-radius: 0 }
input::-moz-color-swatch { border: 0; border-radius: 0 }

.code { width: 6.4em; height: 36px; min-height: 0; font-family: var(--mono) }

/* The message floats, so that nothing moves out from under the click that caused it. */
p {
  position: absolute;
  z-index: 2;
  top: calc(100% + 6px);
  width: 15rem;
  margin: 0;
  padding: 6px 10px;
  border: 1px solid var(--destructive);
  border-radius: 8px;
  background: var(--destructive-soft);
  color: var(--destructive);
  font-size: 0.8rem;
  pointer-events: none;
}
