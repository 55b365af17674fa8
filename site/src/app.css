.app { max-width: 1500px; margin-inline: auto; padding: 0 20px 20px; }

header { display: flex; align-items: center; gap: 4px; height: 64px; }

h1 {
  display: flex;
  align-items: center;
  gap: 10px;
  margin: 0 auto 0 0;
  font-size: clamp(1rem, 4.2vw, 1.5rem);
  white-space: nowrap;
}

h1 :global(svg) { color: var(--primary-text); }

main { display: grid; grid-template-columns: minmax(400px, 5fr) minmax(0, 7fr); gap: 24px; align-items: start; }
main > :global(.stage) { position: sticky; top: 16px; height: calc(100dvh - 84px); max-height: 1000px; }

@media (width < 1060px) {
  .app { padding-inline: 10px; }
  main { grid-template-columns: minmax(0, 1fr); gap: 16px; }
  main > :global(.stage) { position: relative; top: 0; height: 600px; }
}

.panels { container: panels / inline-size; }
.panels :global([role="tabpanel"]) { padding-top: 12px; }

@media (width < 640px) {
  header { gap: 0; }
  .panels :global([role="tablist"]) { flex-wrap: wrap; row-gap: 0; }
}

@media (width < 380px) {
  h1 :global(svg) { display: none; }
}

/* A statement is printed alone. The look only covers the page with it, so the others' bills would
   run on to further sheets, and be in a PDF's text. */
@media print {
  .app > :global(:has(~ dialog.monthly)) { display: none; }
}
