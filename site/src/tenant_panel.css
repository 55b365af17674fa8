.chips { --gap: 6px; }
.chips button { height: auto; max-width: 100%; border-radius: 14px; white-space: normal; }
.chips [aria-pressed="true"] { border-color: var(--foreground); box-shadow: 0 0 0 1px var(--foreground); }

.yearly-bill { display: block; margin: 0; }
.yearly-bill div { display: grid; grid-template-columns: 6rem 1fr auto; gap: 0 12px; padding-block: 6px; align-items: center; }
.yearly-bill dt { display: flex; align-items: center; gap: 7px; margin: 0; color: inherit; font-size: inherit; font-weight: 600; }
.yearly-bill dd { margin: 0; }
.reason { color: var(--muted-foreground); }
.due { font-variant-numeric: tabular-nums; }
.total { border-top: 2px solid var(--foreground); }
.total .due { font-weight: 700; }

.antennas { display: grid; gap: 8px; margin: 0; padding: 0; outline: none; }
.antennas li { display: flex; align-items: end; gap: 4px; padding: 8px 4px 10px 12px; border-radius: 12px; background: var(--secondary); }
.ending { align-items: end; }

@container panels (width < 560px) {
  .yearly-bill div { grid-template-columns: 1fr auto; }
  .reason { grid-area: 2 / 1 / auto / -1; }
}
