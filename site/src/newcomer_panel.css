.request { display: grid; gap: 8px; padding: 8px 12px 12px; border-radius: 12px; background: var(--secondary); }
.request .row { align-items: end; }
.request :global(label) { gap: 2px; font-size: 0.8rem; }

.rates-title { margin: 0; font-size: 1rem; }
.rates { display: grid; margin-top: -8px; }

.rate {
  display: grid;
  grid-template-columns: 6rem 1fr 7.5rem;
  gap: 10px;
  padding: 5px 8px;
  border-radius: 7px;
  font-variant-numeric: tabular-nums;
  white-space: nowrap;
}

.rate:hover, .rate[aria-pressed="true"] { background: var(--secondary); }
.rate i { display: block; height: 10px; border-radius: 2px; background: var(--tenant); }
.rate b { font-weight: 600; text-align: end; }
