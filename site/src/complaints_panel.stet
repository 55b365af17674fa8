// Every tenant thinks that it overpays. This shows which method each would argue for.
import ./blend { Method }
import ./complaints { Complaint, complaints }
import ./desk
import ./figures { Reais }
import ./month { whole_year }
import ./parts { PayerName, bar_width }

pub view ComplaintsPanel() {
  live all = complaints(desk.today)
  live unhappy = @all.count(complaint => complaint.saving() > 0)
  live longest =
    @all.flat_map(it => Method.all.map(method => it.alone.of_method(method))).max() else Reais(0)

  <div class="stack">
    if @all.is_empty() {
      <p class="empty">"With no tenants, nobody complains."</p>
    } else {
      <hgroup class="headline">
        <h3>
          <b>"{@unhappy} of {@all.size.with_noun("tenant", "tenants")}"</b>
          " could argue for a smaller bill"
        </h3>
        <p>
          "Each bar is the bill under one method alone, and the line across them is the bill today."
        </p>
      </hgroup>
      <ul class="complaints">
        for complaint in @all key complaint.tenant.id {
          <Case complaint={complaint} longest={@longest}/>
        }
      </ul>
    }
  </div>
}

view Case(complaint: Complaint, longest: Reais) {
  saving = complaint.saving()
  period = if complaint.tenant.term == whole_year { "in all" } else { "for its months" }

  <li class="color-{complaint.tenant.color}">
    <div>
      <PayerName payer={:tenant(complaint.tenant)}/>
      <p class="case">
        "Pays {figures.money(complaint.bill)}. "
        if saving > 0 {
          "Sharing by "
          <b>{complaint.favorite().name}</b>
          " alone would save it {figures.money(saving)}."
        } else {
          "No method would charge it less."
        }
      </p>
      if complaint.has_a_point() {
        <p class="warning">
          "It has a point: the sections that it needs cost only {figures.money(complaint.own_mast)} {period}."
        </p>
      }
    </div>
    <div class="chart">
      for method in Method.all {
        amount = complaint.alone.of_method(method)
        <span class="muted">{method.label}</span>
        <span class="track">
          <i class="fill-{method.name}" style.width="{bar_width(amount, longest)}%"></i>
          <i class="today" style.left="{bar_width(complaint.bill, longest)}%"></i>
        </span>
        <span class="alone" class.favorite={method == complaint.favorite()}>
          {figures.amount(amount)}
        </span>
      }
    </div>
  </li>
}
