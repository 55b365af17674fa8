// The side view of the mast, with each tenant's bill beside its highest antenna.
import ./figures
import ./mast { Id, Mast, Mounting }
import ./month { whole_year }
import ./moving
import ./parts { Change }
import ./scene
import ./scenery
import ./screen
import ./section_use { SectionUse }
import ./side_view { Label, labels_x, mast_x, percent_of }
import ./what_if { change_for }
import ./workbook { Piece }

pub view Stage() {
  live mast = scene.shown.mast
  live labels = side_view.labels(@mast)

  <section class="stage" aria-label="Side view of the mast" style.--mast-x="{mast_x}%">
    <scenery.Hills/>
    <div
      class="plot"
      on.pointermove={moving.drag(event)}
      on.pointerup={moving.drop(event)}
      on.pointercancel={moving.let_go()}
    >
      <scenery.Rigging/>
      for position in 0..@mast.sections.size { <SectionBand mast={@mast} position={position}/> }
      <Leaders labels={@labels}/>
      for id, mounted in @mast.mountings { <AntennaPiece mast={@mast} id={id} mounted={mounted}/> }
      for label in @labels key label.tenant.id { <TenantLabel label={label}/> }
    </div>
    <p class="hint">{scene.shown.hint}</p>
  </section>
}

// One section of the lattice. Beside it are its cost, and a stripe for each tenant who needs it.
view SectionBand(mast: Mast, position: Int) {
  section = mast.sections.get(position) else return
  base = mast.base_of(position)
  usage = SectionUse.of(mast, position, leaver: scene.shown.leaver)
  users = usage.users

  <div
    class="band"
    class.unused={users.is_empty()}
    class.even={position % 2 == 0}
    style.bottom="{percent_of(mast, base)}%"
    style.height="{percent_of(mast, section.height)}%"
  >
    <scenery.Lattice bays={side_view.bay_count(mast, section.height)}/>
    <div class="caption">
      <span class="level">"{base + section.height} m"</span>
      <b>{figures.money(section.cost)}</b>
      if usage.idle_note() is some(note) { <small class="idle">{note}</small> }
      <span class="users" aria-hidden="true">
        for user in users { <i class="color-{user.color}"></i> }
      </span>
      <small>
        if users.is_empty() {
          "Unused"
        } else {
          "{users.size.with_noun("tenant needs", "tenants need")} it"
        }
      </small>
    </div>
  </div>
}

view Leaders(labels: List<Label>) {
  <svg class="leaders" viewBox="0 0 100 100" preserveAspectRatio="none" aria-hidden="true">
    for label in labels key label.tenant.id {
      from = 100.0 - label.antenna_y
      <polyline
        class="color-{label.tenant.color}"
        points="{label.antenna_x},{from} {labels_x - 5.0},{from} {labels_x},{100.0 - label.y}"
      />
    }
  </svg>
}

view AntennaPiece(mast: Mast, id: Id, mounted: Mounting) {
  tenant = mast.tenant(mounted.tenant) else return
  antenna = mounted.antenna
  is_newcomer = scene.shown.newcomer == tenant.id
  piece = if is_newcomer { Piece.newcomer } else { Piece.mounted(id) }

  <button
    class="plain antenna {antenna.kind.name} {antenna.face.name} color-{tenant.color}"
    aria-label="{tenant.name}: {antenna.kind.label}, {antenna.foot} to {antenna.top()} m, {antenna.face.name} face"
    style.bottom="{percent_of(mast, antenna.foot)}%"
    style.height="{percent_of(mast, antenna.length)}%"
    class.held={moving.held == piece}
    class.newcomer={is_newcomer}
    class.leaving={scene.shown.leaver == tenant.id}
    on.pointerdown={moving.grab(piece, antenna.face, antenna.foot, event)}
    on.pointermove={}
    on.click={
      if not is_newcomer and (event.click_count == 0 or not moving.was_drag) {
        screen.show_tenant(tenant.id)
      }
    }
    on.keydown={moving.press(piece, antenna, event)}
  >
    <i></i>
    <span class="readout">"{antenna.foot}–{antenna.top()} m"</span>
  </button>
}

view TenantLabel(label: Label) {
  is_newcomer = scene.shown.newcomer == label.tenant.id

  <button
    class="plain tag color-{label.tenant.color}"
    style.left="{labels_x}%"
    style.bottom="{label.y}%"
    class.newcomer={is_newcomer}
    class.leaving={scene.shown.leaver == label.tenant.id}
    on.click={
      if is_newcomer { screen.go_to_panels() } else { screen.go_to_tenant(label.tenant.id) }
    }
  >
    <b>{label.tenant.name}</b>
    if label.tenant.term != whole_year {
      <span class="term">{label.tenant.term.short_label()}</span>
    }
    <span class="figures">
      <span class="bill">
        if scene.shown.billing.bill_of(label.tenant.id) is some(bill) {
          {figures.money(bill.total())}
        } else {
          "Gone"
        }
      </span>
      <Change amount={change_for(scene.shown.shifts, :tenant(label.tenant)) else 0}/>
    </span>
  </button>
}
