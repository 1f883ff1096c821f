.export {
  width: min(100% - 24px, 58rem);
  max-width: none;
  --code-max-height: 52dvh;
}

.stack { display: grid; grid-template-columns: minmax(0, 1fr) }
h2, p { margin: 0 }
