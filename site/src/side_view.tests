import ./mast { Cost }
import ./helpers { antenna_at, bare_mast, rent, three_tenants }

test "a label is level with its tenant's highest antenna, if there's room" {
  placed = labels(three_tenants()).map(label => (label.tenant.name, label.y))
  expect placed == [("Caio", 20.0), ("Bia", 45.0), ("Ana", 65.0)]
}

test "twelve labels in a crowd stay apart, and in the drawing" {
  foot = each(0, 46, 92)
  var mast = bare_mast(List.filled(10, Cost(1)))
  for i in 0..12 {
    rent(edit mast, "Tenant {i}", [antenna_at(Face.all[i % 3], foot + i / 3 * 2)])
  }

  placed = labels(mast)
  expect placed[0].y >= 4.0 and placed[11].y <= 100.0
  for i in 1..12 { expect placed[i].y - placed[i - 1].y > 8.0 }
}
