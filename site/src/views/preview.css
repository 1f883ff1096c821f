.preview {
  display: grid;
  grid-template-rows: auto 1fr;
  gap: 8px;
}

header, h2, .verdict {
  display: flex;
  align-items: center;
  gap: 6px;
  margin: 0;
  font-size: 0.875rem;
}

header { justify-content: space-between; padding-inline: 4px }
.verdict { height: 24px; min-height: 0; font-weight: 500 }

.failing {
  padding: 0 10px 0 6px;
  border-radius: 12px;
  background: var(--destructive-fill);
  color: var(--destructive-foreground);
}

.window {
  container-type: inline-size;
  overflow: hidden;
  border-radius: 14px;
  box-shadow: 0 0 0 1px light-dark(#0002, #fff3), 0 12px 28px -14px #0005;
  print-color-adjust: exact;
  forced-color-adjust: none;
}
