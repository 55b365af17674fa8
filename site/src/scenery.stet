// The parts of the side view that are only there to be looked at.
import ./side_view { mast_x }

pub view Hills() {
  <svg class="hills" viewBox="0 0 600 160" preserveAspectRatio="none" aria-hidden="true">
    <path
      class="far"
      d="M0 70C40 50 60 20 100 34S160 84 220 66 300 30 350 52 420 60 452 26 500 6 520 40 570 62 600 54V160H0Z"
    />
    <path class="near" d="M0 104C70 72 130 80 190 96S330 78 410 90 540 72 600 92V160H0Z"/>
  </svg>
  <div class="ground"></div>
}

// The guy wires go from three heights on the mast to an anchor on each side.
pub view Rigging() {
  <svg class="rigging" viewBox="0 0 100 100" preserveAspectRatio="none" aria-hidden="true">
    for y in [6, 36, 66] {
      <polyline points="{mast_x - 36.0},100 {mast_x},{y} {mast_x + 36.0},100"/>
    }
  </svg>
  <div class="beacon"></div>
  <div class="footing"></div>
}

pub view Lattice(bays: Int) {
  <svg class="lattice" viewBox="0 0 1 {bays}" preserveAspectRatio="none" aria-hidden="true">
    for bay in 0..bays {
      <polyline points="0,{bay} 1,{bay + 1} 0,{bay + 1} 1,{bay}"/>
    }
    <rect width="1" height={bays}/>
  </svg>
}
