.fields { display: grid; flex: 1; grid-template-columns: 1.55fr 1.05fr repeat(4, 1fr); gap: 8px; }
label { grid-template-columns: 1fr; min-width: min-content; gap: 2px; font-size: 0.8rem; white-space: nowrap; }
label:has(select) { grid-template-columns: minmax(0, 1fr); min-width: 0; }
select { width: 100%; min-width: 0; }

@container panels (width < 660px) {
  .fields { grid-template-columns: 1.5fr 1fr 1fr; }
  .fields.all-three { grid-template-columns: 1.45fr 1.15fr 0.9fr; }
}

@container panels (width < 400px) {
  .fields, .fields.all-three { grid-template-columns: 1fr 1fr; }
}
