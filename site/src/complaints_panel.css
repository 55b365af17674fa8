.complaints { margin: 0; padding: 0; }

li {
  display: grid;
  grid-template-columns: minmax(0, 4fr) minmax(0, 5fr);
  align-items: center;
  gap: 6px 20px;
  margin: 0;
  padding-block: 8px;
  border-top: 1px solid var(--border);
}

li p { margin: 0; font-size: 0.84rem; line-height: 1.35; }
.case { color: var(--muted-foreground); }
.case b { color: var(--foreground); font-weight: 600; }

.chart { display: grid; grid-template-columns: auto 1fr minmax(4.6rem, auto); gap: 0 8px; font-size: 0.8rem; line-height: 17px; }
.track { position: relative; }
.track i { position: absolute; inset-block: 4px; border-radius: 2px; }
.track .today { inset-block: 0; width: 2px; margin-left: -1px; border-radius: 0; background: var(--foreground); }
.alone { font-variant-numeric: tabular-nums; text-align: end; }
.favorite { font-weight: 700; }

@container panels (width < 560px) {
  li { grid-template-columns: minmax(0, 1fr); }
}
