.words {
  display: inline-flex;
  align-items: center;
  gap: 0 0.4em;
  width: fit-content;
}

.words.failing {
  flex-wrap: wrap;
  border-radius: 2px;
  outline: 1.5px dashed #f0263c;
  outline-offset: 1px;
}

.edge {
  position: relative;
  background: currentColor;
  border-style: solid;
  border-width: var(--edge-width, 1px);
  border-radius: var(--corner, 0.55em);
}

.edge > [data-surface] {
  height: 100%;
  border-radius: calc(var(--corner, 0.55em) - var(--edge-width, 1px) - 0.5px);
}

.bars {
  position: relative;
  display: flex;
  align-items: end;
  gap: 0.3em;
  height: 3.9em;
}

.bars i {
  flex: 1;
  border-radius: 0.25em 0.25em 0.08em 0.08em;
  background: currentColor;
}

/* A flag is white on black, so it meets any target itself, and its two rings show on any color. */
.flag {
  display: inline-flex;
  align-items: center;
  margin: 2px;
  padding: 0 4px 0 1px;
  border-radius: 4px;
  background: #000;
  color: #fff;
  box-shadow: 0 0 0 1.5px #f0263c, 0 0 0 2.5px #fff;
  font: 700 10px/14px var(--font-sans);
  letter-spacing: 0;
  white-space: nowrap;
}

.bars > .flag { position: absolute; top: -11px; right: -4px }

/* An edge's flag has room of its own, so that it covers no text and no other flag. */
.edge:has(> .flag) { margin-bottom: 14px }
.edge > .flag { position: absolute; right: -4px; bottom: -16px }

.part { cursor: pointer; outline-offset: 1px }
.part[data-surface] { outline-offset: -2px }

/* Only the innermost part under the pointer is outlined, since that's the one a click selects. */
@media (hover: hover) {
  .part:hover:not(:has(.part:hover), .failing) { outline: 2px solid #2b8cff }
}

/* The selected parts light up for just a moment, so that nothing is in the way of judging them. */
.selected:not(.failing) { outline: 2px solid transparent; animation: point-out 2s }

@keyframes point-out {
  0%, 60% { outline-color: #2b8cff }
}
