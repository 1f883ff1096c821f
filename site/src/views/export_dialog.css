.export {
  width: min(100% - 24px, 58rem);
  max-width: none;
  /* Only the file can be selected, so that a copy has none of the dialog's own words. */
  user-select: none;
}

.stack { display: grid; grid-template-columns: minmax(0, 1fr) }
h2, p { margin: 0 }
