/* Fourteen columns never fit beside the mast. So each row has its payer and its year on one line,
   and its months wrap below that, in as many columns as the largest bill leaves room for. */
.months { --columns: 6; }
.months :global(:is(table, tbody)) { display: block; }
.months :global(thead) { position: absolute; width: 1px; height: 1px; overflow: hidden; clip-path: inset(50%); }
.months :global(tbody tr) { display: flex; flex-wrap: wrap; align-items: baseline; padding-block: 6px 8px; border-top: 1px solid var(--border); }
.months :global(tbody tr.totals) { border-top: 2px solid var(--foreground); }
.ledger.months :global(tbody tr td) { order: 1; flex: 0 0 calc(100% / var(--columns)); height: auto; padding: 1px; border: 0; }
.ledger.months :global(tbody tr td:first-child) { order: 0; flex: 0 0 calc(100% - 10.5rem); padding: 3px 7px; }
.ledger.months :global(tbody tr td:last-child) { order: 0; flex: 0 0 10.5rem; padding: 3px 7px; text-align: end; }

.figure { display: block; width: 100%; padding: 2px 5px 3px; border-radius: 6px; background: var(--secondary); font-size: 0.82rem; line-height: 1.3; text-align: end; white-space: nowrap; }
.figure::before { content: attr(data-month); display: block; color: var(--muted-foreground); font-size: 0.72rem; font-weight: 400; }

p { margin: 0 0 8px; }
button { display: block; width: 100%; border-radius: 6px; }
button .figure { background: var(--card); box-shadow: inset 0 0 0 1px var(--border); }
button:hover .figure { box-shadow: inset 0 0 0 1px var(--foreground); }

@container panels (width < 640px) {
  .months { --columns: 4; }
}

@container panels (width < 430px) {
  .months { --columns: 3; }
}
