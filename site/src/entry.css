.entry { display: flex; flex-wrap: nowrap; min-width: 0; white-space: nowrap; }
.entry :global(input) { width: 100%; min-width: 0; text-align: end; font-variant-numeric: tabular-nums; }
.unit-first { flex-direction: row-reverse; padding-inline: 10px 0; }
