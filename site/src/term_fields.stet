// The fields for a lease's first and last month.
import ./mast { term_from }
import ./month { Month, Term }
import ./notices

// A month that would make the lease end before it begins is explained and put back.
pub view TermFields(term: Term, on.edit: Term) {
  fn choose(first: Month, last: Month) {
    chosen = term_from(first, last) catch refusal { return notices.refuse(refusal.message()) }

    on.edit(chosen)
  }

  <div class="term-fields">
    <MonthField label="First month" chosen={term.first} on.choose={choose(value, term.last)}/>
    <MonthField label="Last month" chosen={term.last} on.choose={choose(term.first, value)}/>
  </div>
}

view MonthField(label: Str, chosen: Month, on.choose: Month) {
  <label>
    {label}
    <select aria-label={label} value={chosen} on.change={on.choose(value)}>
      for month in Month.all { <option value={month.name}>{month.label}</option> }
    </select>
  </label>
}
