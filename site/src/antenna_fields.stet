// The fields that describe a tenant's antenna, or the newcomer's rig. `name` tells one set of them
// from another, as in "Face of antenna 2".
import ./antenna { Antenna, Face, Kind, max_area, max_foot, max_length, max_power }
import ./entry { MeasureEntry, MetersEntry }
import ./figures { Measure }
import ./rig { Faces, Rig }

pub view AntennaFields(name: Str, antenna: Antenna, on.edit: Antenna) {
  <Fields name={name} rig={Rig.of(antenna)} on.edit={on.edit(value.antenna_on(antenna.face))}>
    view face_field() {
      <select
        aria-label="Face of {name}"
        value={antenna.face}
        on.change={on.edit(Antenna { ..antenna, face: value })}
      >
        for face in Face.all { <option value={face.name}>{face.label}</option> }
      </select>
    }
  </Fields>
}

// Its Face offers All three too.
pub view RigFields(name: Str, rig: Rig, on.edit: Rig) {
  fn choose(option: Str) {
    faces: Faces = if Face.from_name(option) is some(face) { :one(face) } else { :all_three }
    on.edit(Rig { ..rig, faces })
  }

  <Fields name={name} rig={rig} on.edit={on.edit(value)}>
    view face_field() {
      <select aria-label="Face of {name}" value={option_for(rig.faces)} on.change={choose(value)}>
        for face in Face.all { <option value={face.name}>{face.label}</option> }
        <option value={option_for(:all_three)}>"All three"</option>
      </select>
    }
  </Fields>
}

fn option_for(faces: Faces) -> Str {
  match faces {
    :one(face) => face.name
    :all_three => "all"
  }
}

view Fields(name: Str, rig: Rig, face_field: view(), on.edit: Rig) {
  <div class="fields" class.all-three={rig.faces == :all_three}>
    <label class="kind">
      "Kind"
      <select aria-label="Kind of {name}" value={rig.kind} on.change={on.edit(rig.as_kind(value))}>
        for kind in Kind.all { <option value={kind.name}>{kind.label}</option> }
      </select>
    </label>
    <label>
      "Face"
      face_field()
    </label>
    <label>
      "Base height"
      <MetersEntry
        label="Base height of {name}"
        meters={rig.foot}
        least={0}
        most={max_foot}
        on.enter={on.edit(Rig { ..rig, foot: value })}
      />
    </label>
    <label>
      "Length"
      <MetersEntry
        label="Length of {name}"
        meters={rig.length}
        least={1}
        most={max_length}
        on.enter={on.edit(Rig { ..rig, length: value })}
      />
    </label>
    <label>
      "Wind area"
      <MeasureEntry
        label="Wind area of {name}"
        measure={rig.area}
        unit={:square_meters}
        least={0.01}
        most={Measure(max_area)}
        on.enter={on.edit(Rig { ..rig, area: value })}
      />
    </label>
    <label>
      "Power"
      <MeasureEntry
        label="Power of {name}"
        measure={rig.power}
        unit={:kilowatts}
        least={0}
        most={Measure(max_power)}
        on.enter={on.edit(Rig { ..rig, power: value })}
      />
    </label>
  </div>
}
