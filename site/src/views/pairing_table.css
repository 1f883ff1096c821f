button { display: flex; align-items: center; gap: 10px; text-align: start }
button:hover { text-decoration: underline }
