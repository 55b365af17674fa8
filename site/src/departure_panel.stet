// Shows who would make up the difference if the largest tenant left.
import ./desk
import ./figures
import ./shift_table { ShiftTable }
import ./verdict { verdict }
import ./what_if { departure }

pub view DeparturePanel() {
  found = departure(desk.today)

  <div class="stack">
    if found is some(left) {
      <hgroup class="headline">
        <h3>
          "If {left.leaver.tenant.name} left, " <b>{figures.money(left.leaver.total())}</b>
          " {left.leaver.tenant.term.period()} would fall on the rest"
        </h3>
        <p class="verdict">{verdict(left.shifts)}</p>
      </hgroup>
      <ShiftTable shifts={left.shifts} after_label="Without it"/>
      <small class="muted">
        "The largest tenant is the one with the largest yearly bill, and it leaves for all its months. The mast would cost the same without it, and the other antennas would stay where they are."
      </small>
    } else {
      <p class="empty">"There's no tenant who could leave."</p>
    }
  </div>
}
