/* A name may have no spaces. */
h2 { overflow-wrap: anywhere; outline: none; }

.charges { --background: transparent; }
.charges b { font-weight: 600; }
.charges small { display: block; }

.due { display: flex; justify-content: space-between; gap: 12px; padding: 10px 0 0; border-top: 2px solid var(--foreground); color: var(--foreground); font-weight: 700; }

/* The owner can turn the screen to a tenant, without the others' bills showing around it. */
.monthly::backdrop { background: var(--background); }

@media print {
  footer { display: none; }
}
