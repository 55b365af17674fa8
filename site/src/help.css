.help { width: min(38rem, 100%); }
h2 { outline: none; }
h3 { display: flex; align-items: center; gap: 7px; margin: 14px 0 0; font-size: 1rem; }
h3 + p { margin: 2px 0 0; }
