.stack { outline: none; }
.save { display: grid; grid-template-columns: minmax(0, 1fr) auto; align-items: end; gap: 8px; max-width: none; }
.save button { align-self: end; }

.saved {
  --background: var(--card);
  display: grid;
  grid-template-columns: auto minmax(0, 1fr);
  gap: 6px 16px;
  padding: 14px 16px 8px;
  border: 1px solid var(--border);
  border-radius: 16px;
  background: var(--card);
}

.saved > :global(.thumbnail) { grid-row: span 2; }
.saved > :last-child { grid-column: 1 / -1; }
.heading hgroup { flex: 1 1 12rem; }
.verdicts p { margin: 0 0 3px; }
.verdicts b { font-weight: 600; }

@container panels (width < 620px) {
  .saved { padding-inline: 10px; }
  .saved > :global(.thumbnail) { grid-row: auto; }
  .verdicts { grid-column: 1 / -1; }
}

/* Beside the mast, five columns are a tight fit. On a phone the table gives each payer a card. */
@media (width >= 1060px) {
  @container panels (width < 760px) {
    .lines :global(:is(th, td)) { padding-inline: 4px; }
    .lines :global(td) { font-size: 0.85rem; }
  }
}
