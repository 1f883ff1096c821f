.studio {
  max-width: 1680px;
  margin-inline: auto;
  padding: 0 24px 48px;
}

main { display: grid; grid-template-columns: minmax(0, 1fr) 312px; gap: 16px 20px }
.top { grid-column: 1 / -1; padding-top: 10px }
.beside { grid-area: 2 / 2 / span 3 }

.previews {
  display: grid;
  grid-template-columns: repeat(auto-fit, minmax(min(100%, 340px), 1fr));
  gap: 16px;
}

/* Where there's room, the choices stay in reach while someone looks at the ramps or the tables. */
@media (width >= 1120px) and (height >= 720px) {
  main { --inspector-top: 118px }
  .top { position: sticky; top: 0; z-index: 5; border-radius: 0 0 14px 14px; background: var(--background) }

  /* Whatever takes the focus is scrolled clear of the choices, and below, of the inspector. */
  main :global(:not(.top *, #inspector, #inspector *)) { scroll-margin-top: var(--inspector-top) }
}

@media (width < 1000px) {
  .studio { padding-inline: 14px }
  .studio:has(:global(#inspector.open)) { padding-bottom: 50dvh }
  .studio:has(:global(#inspector.open)) main :global(:not(#inspector, #inspector *)) { scroll-margin-bottom: 50dvh }
  main { grid-template-columns: minmax(0, 1fr) }
  .beside { display: contents }
}
