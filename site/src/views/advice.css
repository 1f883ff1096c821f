.advice {
  display: grid;
  justify-items: start;
  gap: 8px;
  padding: 10px 12px;
  border-radius: 10px;
  background: var(--destructive-soft);
}

p { margin: 0 }
