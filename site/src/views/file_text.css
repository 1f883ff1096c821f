pre {
  margin: 0;
  padding: 8px 0;
  overflow: auto;
  border: 0;
  border-radius: 0;
  background: none;
  font: 0.8125rem / 1.25rem var(--viewer-mono);
  font-variant-ligatures: none;
  user-select: text;
}

pre:focus-visible { outline: var(--viewer-focus-ring); outline-offset: -2px }

.line {
  display: block;
  position: relative;
  box-sizing: border-box;
  width: max-content;
  min-width: 100%;
  padding: 0 12px 0 calc(4ch + 20px);
}

/* The number is drawn by the style, so that it's never copied. */
.line::before {
  content: attr(data-line) / "";
  position: absolute;
  left: 4px;
  width: 4ch;
  color: var(--viewer-faint);
  text-align: right;
}

.after { display: block; line-height: 0 }

@media screen { pre { max-height: 52dvh } }
@media print { .line { width: auto; white-space: pre-wrap } }
