.specimen {
  display: inline-grid;
  flex: none;
  place-items: center;
  width: 34px;
  height: 24px;
  border-radius: 6px;
  box-shadow: inset 0 0 0 1px #8884;
  font-weight: 600;
}

.score {
  position: relative;
  display: inline-flex;
  flex: none;
  align-items: center;
  gap: 3px;
  font-weight: 600;
  font-variant-numeric: tabular-nums;
}
