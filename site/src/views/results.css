/* The least height keeps the page from jumping when a tab or a search has little to show. */
.panel { min-height: 34rem; padding-top: 14px; justify-content: start; align-content: start }

/* A designer's own name may be one long word. */
.panel :global(td) { overflow-wrap: anywhere }
