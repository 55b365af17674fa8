// The fields that describe one antenna.
import ./antenna { Antenna, Face, Kind, Spread, max_area, max_foot, max_length, max_power }
import ./entry { MeasureEntry, MetersEntry }
import ./figures { Measure }

const all_three = "all"

// `name` tells this antenna's fields from the others', as in "Face of antenna 2". Face offers
// All three only if there's a `spread`, and `on.face` gives none for that choice.
pub view AntennaFields(
  name: Str,
  antenna: Antenna,
  spread: Spread? = none,
  on.edit: Antenna,
  on.face: Face?,
) {
  <div class="fields" class.all-three={spread == Spread.all_faces}>
    <label class="kind">
      "Kind"
      <select
        aria-label="Kind of {name}"
        value={antenna.kind}
        on.change={on.edit(antenna.as_kind(value))}
      >
        for kind in Kind.all { <option value={kind.name}>{kind.label}</option> }
      </select>
    </label>
    <label>
      "Face"
      <select
        aria-label="Face of {name}"
        value={if spread == Spread.all_faces { all_three } else { antenna.face.name }}
        on.change={on.face(Face.from_name(value))}
      >
        for face in Face.all { <option value={face.name}>{face.label}</option> }
        if spread is not none { <option value={all_three}>"All three"</option> }
      </select>
    </label>
    <label>
      "Base height"
      <MetersEntry
        label="Base height of {name}"
        meters={antenna.foot}
        least={0}
        most={max_foot}
        on.enter={on.edit(Antenna { ..antenna, foot: value })}
      />
    </label>
    <label>
      "Length"
      <MetersEntry
        label="Length of {name}"
        meters={antenna.length}
        least={1}
        most={max_length}
        on.enter={on.edit(Antenna { ..antenna, length: value })}
      />
    </label>
    <label>
      "Wind area"
      <MeasureEntry
        label="Wind area of {name}"
        measure={antenna.area}
        unit="m²"
        least={0.01}
        most={Measure(max_area)}
        on.enter={on.edit(Antenna { ..antenna, area: value })}
      />
    </label>
    <label>
      "Power"
      <MeasureEntry
        label="Power of {name}"
        measure={antenna.power}
        unit="kW"
        least={0}
        most={Measure(max_power)}
        on.enter={on.edit(Antenna { ..antenna, power: value })}
      />
    </label>
  </div>
}
