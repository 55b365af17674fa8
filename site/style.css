@import "stet/look";

@palette { color: #c8401f; gray: warm; buttons: ink }

:root {
  --radius: 9px;
  --font-heading: "Iowan Old Style", Charter, Georgia, "Liberation Serif", serif;
}

/* Any sentence may have a name in it, and a name may have no spaces. */
p, h3 { overflow-wrap: anywhere; }

/* Whatever belongs to a tenant has one of these classes, and is painted with --tenant. */
.color-0 { --tenant: light-dark(#2456c9, #6f9bff); }
.color-1 { --tenant: light-dark(#d97a00, #ffab40); }
.color-2 { --tenant: light-dark(#8a3fc7, #c08bf5); }
.color-3 { --tenant: light-dark(#008a7a, #35cdb8); }
.color-4 { --tenant: light-dark(#d42f7c, #ff7ab4); }
.color-5 { --tenant: light-dark(#5c8a00, #a5d448); }
.color-6 { --tenant: light-dark(#8a5630, #d1a079); }
.color-7 { --tenant: light-dark(#0a8fc9, #5fd0ff); }
.color-8 { --tenant: light-dark(#b3261e, #ff7b6e); }
.color-9 { --tenant: light-dark(#a89000, #f0dc55); }
.color-10 { --tenant: light-dark(#3b2f85, #b3aef5); }
.color-11 { --tenant: light-dark(#1c5c33, #7fd69b); }
.color-owner { --tenant: light-dark(#77726b, #a39e96); }

/* Color says who pays, and pattern says for what. */
.fill-height, .fill-wind, .fill-power { --ink: var(--tenant, var(--muted-foreground)); --wash: color-mix(in srgb, var(--ink) 28%, transparent); }
.fill-height { background: var(--ink); }
.fill-wind { background: repeating-linear-gradient(120deg, var(--ink) 0 2px, var(--wash) 2px 4.5px); }
.fill-power { background: var(--wash); }

.swatch { display: inline-block; flex: none; width: 12px; height: 12px; border-radius: 3px; }

.ledger td { padding-block: 5px; font-variant-numeric: tabular-nums; }
.ledger .totals td { padding-block: 10px; font-weight: 700; border-top: 2px solid var(--foreground); white-space: nowrap; }
.ledger .totals td + td { text-align: end; }
.ledger td:first-child { white-space: normal; }

/* The lines of a saved arrangement are cards here, whose labels need the padding. */
@container panels (width < 480px) {
  .ledger:not(.lines) :is(th, td) { padding-inline: 3px; font-size: 0.82rem; }
  .ledger th, .ledger th * { white-space: normal; }
}

/* The answer that a panel gives, before its details. */
.headline h3 { margin: 0; font-size: 1.2rem; font-weight: 400; }
.headline p { margin: 2px 0 0; color: var(--muted-foreground); }
