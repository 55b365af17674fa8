.costs :global(:is(th, td):first-child) { text-align: start; white-space: nowrap; }
.costs :global(th:nth-child(2)) { width: 6.5rem; }
.costs :global(th:nth-child(3)) { width: 11rem; }
.span { margin-inline-start: 8px; white-space: nowrap; }
.sum { margin-block: 0; }
.costs :global(:is(th, td):nth-child(4)) { white-space: normal; overflow-wrap: anywhere; }

/* The fields keep their width, so it's the rest that has to give way. */
@container panels (560px <= width < 740px) {
  .costs :global(:is(th, td):not(:first-child)) { padding-inline: 6px 0; }
  .costs :global(:is(th, td):nth-child(4)) { padding-inline-start: 14px; font-size: 0.82rem; }
  .span { font-size: 0.82rem; }
}

@container panels (width < 560px) {
  .span, .costs :global(:is(th, td):nth-child(4)) { display: none; }
}
