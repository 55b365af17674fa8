.costs :global(:is(th, td):first-child) { text-align: start; white-space: nowrap; }
.costs :global(th:nth-child(2)) { width: 6.5rem; }
.costs :global(th:nth-child(3)) { width: 11rem; }
.span { margin-inline-start: 8px; white-space: nowrap; }
.sum { margin-block: 0; }
.costs :global(td:nth-child(4)) { white-space: normal; }

@container panels (width < 560px) {
  .span, .costs :global(:is(th, td):nth-child(4)) { display: none; }
}
