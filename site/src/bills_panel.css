.bar { display: flex; width: clamp(100px, 12vw, 200px); height: 8px; margin-top: 3px; }
.bar i { transition: width 0.15s; }

.name:hover { text-decoration: underline; }
.term { display: block; }

/* A fixed width keeps the columns from jumping about during a drag. */
.bills :global(th:last-child) { width: 7.5rem; }

@container panels (width < 660px) {
  .bills :global(th:last-child) { width: 6rem; }
  .bills :global(:is(th, td):is(:nth-child(2), :nth-child(3), :nth-child(4))) { display: none; }
}

.add { margin-top: 14px; }
