.costs { container-type: inline-size; }
.costs :global(th:nth-child(2)) { width: 6.5rem; }
.costs :global(th:nth-child(3)) { width: 11rem; }
.span { margin-inline-start: 8px; white-space: nowrap; }
.sum { margin-block: 0; }

@container (width < 560px) {
  .costs :global(:is(th, td):nth-child(4)), .span { display: none; }
}
