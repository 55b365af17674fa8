.term-fields { display: flex; gap: 8px; }
label { gap: 2px; font-size: 0.8rem; }
