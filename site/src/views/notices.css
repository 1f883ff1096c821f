/* Like sample.css, this sheet only lays things out. */
.notices { display: grid; grid-template-columns: minmax(0, 1fr); gap: 0.5em }
.notice { border-radius: 0.6em }

/* The margin narrows with each level, so that there's room on the twelfth for its words. */
.notice > .notices { padding: 0 clamp(4px, 2.2%, 0.8em) 0.45em }

.message { display: flex; flex-wrap: wrap; gap: 0.3em 0.7em; padding: 0.6em 0.8em; overflow-wrap: anywhere }
.name { font-weight: 600 }
.name :global(svg) { flex: none }
u { text-underline-offset: 0.15em }
