.preview {
  display: grid;
  grid-template-rows: auto 1fr;
  gap: 8px;
}

header, h2, .verdict {
  display: flex;
  align-items: center;
  gap: 6px;
  margin: 0;
  font-size: 0.875rem;
}

header { justify-content: space-between; padding-inline: 4px }
.verdict { font-weight: 500 }

.window {
  container-type: inline-size;
  overflow: hidden;
  border-radius: 14px;
  box-shadow: 0 0 0 1px light-dark(#0002, #fff3), 0 12px 28px -14px #0005;
  print-color-adjust: exact;
  forced-color-adjust: none;
}
