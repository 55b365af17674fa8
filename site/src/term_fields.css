label { gap: 2px; font-size: 0.8rem; }
