p { margin: 0 }
h3 { align-self: center; margin: 0; font-size: 0.875rem }

.ramp { display: grid; grid-template-columns: 3.4rem minmax(0, 1fr); gap: 4px 0 }
.track { display: grid; grid-auto-flow: column; grid-auto-columns: minmax(0, 1fr) }

.strip {
  height: 30px;
  overflow: hidden;
  border-radius: 8px;
  outline: 1px solid #8884;
  outline-offset: -1px;
}

/* The two rings show on any shade, and are inside it so that the strip doesn't clip them. */
.strip :focus-visible { outline: 2px solid #000; outline-offset: -2px; box-shadow: inset 0 0 0 4px #fff }

.side-icon { display: flex; font-size: 0.8rem }
.side-icon.above { align-items: end }

.pile { display: flex; flex-direction: column; align-items: center; gap: 2px }
.above .pile { flex-direction: column-reverse }

.marker {
  width: min(100%, 16px);
  min-width: 0;
  min-height: 0;
  aspect-ratio: 1;
  border-radius: 50%;
  box-shadow: inset 0 0 0 1px #8889;
}

.square { border-radius: 20% }
.marker:hover, [aria-pressed=true] { outline: 2px solid var(--foreground); outline-offset: 1px }
