.colored { display: contents; }

.payer { display: inline-flex; align-items: baseline; gap: 7px; font-weight: 600; overflow-wrap: anywhere; }
.payer i { flex: none; width: 10px; height: 10px; border-radius: 50%; background: var(--tenant); }

.change { font-variant-numeric: tabular-nums; font-weight: 600; white-space: nowrap; }
.up { color: var(--destructive); }
.down { color: var(--success); }
