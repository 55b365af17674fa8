.shift { display: inline-grid; grid-template-columns: 110px 6.2rem; align-items: center; }
.bar i { display: block; height: 8px; margin-left: auto; border-radius: 2px; background: var(--success-mark); }
.bar i.up { background: var(--destructive); }
.shifts :global(td) { height: 34px; }

@container panels (width < 620px) {
  .shift { display: inline; }
  .bar, .shifts :global(:is(th, td):nth-child(2)) { display: none; }
}
