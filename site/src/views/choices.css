.choices {
  display: flex;
  flex-wrap: wrap;
  gap: 14px 44px;
  padding: 14px 20px;
  border: 1px solid var(--border);
  border-radius: 14px;
  background: var(--card);
}

.choice { display: grid; flex: 1 1 280px; gap: 6px }
.choice:first-child { flex: 0 1 auto }

header { display: flex; justify-content: space-between; align-items: baseline }
h2, output { margin: 0; font-size: 0.875rem; line-height: 1.4 }
output { font-variant-numeric: tabular-nums }

.controls { display: flex; flex-wrap: wrap; align-items: center; gap: 8px 14px; min-height: 36px }
.starters { display: flex; gap: 5px }

.starters button {
  width: 24px;
  height: 24px;
  min-height: 0;
  border-radius: 50%;
}

.starters [aria-pressed=true] { box-shadow: 0 0 0 2px var(--card), 0 0 0 3.5px var(--foreground) }

input {
  flex: 1 1 100px;
  width: auto;
  min-width: 0;
  height: 28px;
  appearance: none;
  background: none;
  cursor: pointer;
  --track: linear-gradient(to right, light-dark(#ddd, #444), var(--foreground));
}

.warmth { --track: linear-gradient(to right, #93a6c4, #a8a8a8, #bfa27e) }

input::-webkit-slider-runnable-track { height: 10px; border-radius: 5px; background: var(--track) }
input::-moz-range-track { height: 10px; border-radius: 5px; background: var(--track) }

input::-webkit-slider-thumb {
  width: 20px;
  height: 20px;
  margin-top: -5px;
  appearance: none;
  border: 2px solid #222;
  border-radius: 50%;
  background: #fff;
  box-shadow: none;
}

input::-moz-range-thumb { border: 2px solid #222; border-radius: 50%; background: #fff }

@media (width < 560px) {
  .choices { gap: 12px; padding: 12px }
  .controls { column-gap: 10px }
}
