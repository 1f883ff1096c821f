.studio {
  max-width: 1680px;
  margin-inline: auto;
  padding: 0 24px 48px;
}

main { display: grid; grid-template-columns: minmax(0, 1fr) 312px; gap: 16px 20px }
.top { grid-column: 1 / -1 }
.beside { grid-area: 2 / 2 / span 2 }

.previews {
  display: grid;
  grid-template-columns: repeat(auto-fit, minmax(min(100%, 340px), 1fr));
  gap: 16px;
}

@media (width < 1000px) {
  .studio { padding: 0 14px 50dvh }
  main { grid-template-columns: minmax(0, 1fr) }
  .beside { display: contents }
}
