// Moving an antenna on the side view, by dragging it or by the arrow keys.
import ./antenna { Antenna, Face, Foot }
import ./desk
import ./spots
import ./workbook { Piece }

// How far sideways a drag has to go to reach the next face.
const pixels_per_face = 32.0

// A press that wanders less than this is a click. On a tall mast it could be a meter or two.
const click_pixels = 4.0

const long_step = 5

// Where the antenna and the pointer were when the drag began.
data Grip { piece: Piece, face: Face, foot: Foot, pointer: Int, x: F64, y: F64 }

var grip: Grip? = none

// Whether the latest press became a drag. The browser sends a click after either.
pub var was_drag = false

pub live held: Piece? = @grip?.piece

pub fn grab(piece: Piece, face: Face, foot: Foot, press: PointerEvent) {
  if press.button != 0 { return }
  desk.drop_preview()
  @was_drag = false
  @grip = Grip { piece, face, foot, pointer: press.id, x: press.client_x, y: press.client_y }
}

// The event has to come from the drawing, whose height is that of the mast.
pub fn drag(move: PointerEvent) {
  start = copy @grip else return
  if move.id != start.pointer { return }

  // The button may have been released where the page couldn't hear it.
  if not move.touch and move.pressure == 0.0 { return let_go() }

  (across, up) = (move.client_x - start.x, start.y - move.client_y)
  if not @was_drag and max(across.abs(), up.abs()) < click_pixels { return }
  @was_drag = true

  mast = desk.today.mast
  meters = (up / move.height * F64(mast.height())).round().to_int() else return
  wanted = start.foot + meters
  antenna = desk.workbook.antenna_of(start.piece) else return let_go()
  spread = desk.workbook.spread_of(start.piece)
  face = match spread {
    :one_face => face_beside(start.face, (across / pixels_per_face).round().to_int_clamped(-2, 2))
    // They may be drawn away from the height that was asked for, which a sideways drag has to keep.
    :all_faces if meters == 0 => return desk.drop_preview()
    :all_faces => antenna.face
  }

  id = desk.workbook.mounting_id_of(start.piece)
  moved = spots.on_face(mast, id, antenna, face, wanted, spread) else return
  desk.preview(workbook => workbook.move_antenna(start.piece, moved.face, moved.foot))
}

pub fn drop(release: PointerEvent) {
  if @grip?.pointer != release.id { return }
  @grip = none
  desk.keep_preview()
}

pub fn let_go() {
  @grip = none
  desk.drop_preview()
}

pub fn press(piece: Piece, drawn: Antenna, key: KeyEvent) {
  if key.ctrl or key.alt or key.meta { return }
  mast = desk.today.mast
  id = desk.workbook.mounting_id_of(piece)
  spread = desk.workbook.spread_of(piece)

  // It makes no difference which of three has the focus.
  face = if spread == :all_faces { desk.workbook.newcomer.antenna.face } else { drawn.face }
  antenna = Antenna { ..drawn, face }
  step = if key.shift { long_step } else { 1 }
  found = match key.key {
    "ArrowUp" => spots.nudged(mast, id, antenna, step, spread)
    "ArrowDown" => spots.nudged(mast, id, antenna, -step, spread)
    "ArrowLeft" | "ArrowRight" if spread == :all_faces => return key.prevent_default()
    "ArrowLeft" => spots.on_face(mast, id, antenna, face_beside(antenna.face, -1), antenna.foot)
    "ArrowRight" => spots.on_face(mast, id, antenna, face_beside(antenna.face, 1), antenna.foot)
    else => return
  }

  key.prevent_default()
  let_go()
  moved = found else return desk.refuse("There's no room for it on that face.")
  desk.change(
    workbook => workbook.move_antenna(piece, moved.face, moved.foot),
    in_run: desk.Run.nudge(piece),
  )
}

fn face_beside(face: Face, steps: Int) -> Face {
  Face.all[(Int(face) + steps).clamp(0, Face.all.size - 1)]
}
