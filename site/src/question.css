.terms { display: grid; grid-template-columns: auto minmax(0, 1fr); align-items: baseline; gap: 6px 20px; }
.terms dt { color: var(--muted-foreground); }
.terms dd { margin: 0; font-weight: 600; overflow-wrap: anywhere; }

.last-months { display: grid; grid-template-columns: repeat(3, minmax(0, 1fr)); gap: 6px; }
.last-months button { padding-inline: 0; }

/* A title may have a name in it, and a name may have no spaces. */
h2 { overflow-wrap: anywhere; }
