.sliders {
  display: grid;
  grid-template-columns: repeat(3, minmax(0, 1fr));
  gap: 10px 24px;
  padding: 14px 18px;
  border: 1px solid var(--border);
  border-radius: 16px;
  background: var(--card);
}

h2 { grid-column: 1 / -1; margin: 0; font-size: 1.2rem; font-weight: 400; }

.slider { display: grid; align-content: start; }
.title { display: flex; align-items: center; gap: 6px; white-space: nowrap; }
.title > :last-child { margin-left: auto; }
.title b { font-weight: 600; }
.percent { font-size: 1.1rem; font-weight: 700; }
.percent, .pot { font-variant-numeric: tabular-nums; }
.pot, button { font-size: 0.82rem; }
input { width: 100%; accent-color: var(--primary-text); }
small { margin-top: 2px; font-size: 0.78rem; line-height: 1.3; }

@media (width < 640px) {
  .sliders { grid-template-columns: minmax(0, 1fr); gap: 14px; }
}
