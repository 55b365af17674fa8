.choices { display: grid; gap: 8px; }
hr { margin-block: 6px; }
