.entry { display: flex; flex-wrap: nowrap; min-width: min-content; white-space: nowrap; }
.unit-first { flex-direction: row-reverse; padding-inline: 10px 0; }

/* The spare pixels are for the caret. */
.entry :global(input) {
  width: 100%;
  min-width: calc(var(--figure-width) + 10px);
  padding-inline: 2px 6px;
  text-align: end;
  font-variant-numeric: tabular-nums;
}
