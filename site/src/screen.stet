// Which panel is open beside the mast.

pub table Tab | label: Str {
  bills       | "Bills"
  costs       | "Costs"
}

pub var tab = Tab.bills

pub fn open(chosen: Tab) { @tab = chosen }
