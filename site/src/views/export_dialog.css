.export {
  width: min(100% - 24px, 58rem);
  max-width: none;
  --code-max-height: 52dvh;
  /* Otherwise only the hex colors that start with a digit would be highlighted. */
  --code-number: currentColor;
}

.stack { display: grid; grid-template-columns: minmax(0, 1fr) }
h2, p { margin: 0 }
