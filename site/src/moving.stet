// Moving an antenna on the side view, by dragging it or by the arrow keys.
import ./antenna { Antenna, Face, Foot }
import ./desk
import ./notices
import ./rig { Rig }
import ./spots
import ./workbook { Piece }

// How far sideways a drag has to go to reach the next face.
const pixels_per_face = 32.0

// A press that wanders less than this is a click. On a tall mast it could be a meter or two.
const click_pixels = 4.0

const long_step = 5

// Where the antenna and the pointer were when the drag began.
data Grip { piece: Piece, face: Face, foot: Foot, pointer: Int, x: F64, y: F64 }

var grip: Grip? = none

// Whether the latest press became a drag. The browser sends a click after either.
pub var was_drag = false

pub live held: Piece? = @grip?.piece

pub fn grab(piece: Piece, face: Face, foot: Foot, press: PointerEvent) {
  if press.button != 0 { return }
  desk.drop_preview()
  @was_drag = false
  @grip = Grip { piece, face, foot, pointer: press.id, x: press.client_x, y: press.client_y }
}

// The event has to come from the drawing, whose height is that of the mast.
pub fn drag(move: PointerEvent) {
  start = copy @grip else return
  if move.id != start.pointer { return }

  // The button may have been released where the page couldn't hear it.
  if not move.touch and move.pressure == 0.0 { return let_go() }

  (across, up) = (move.client_x - start.x, start.y - move.client_y)
  if not @was_drag and max(across.abs(), up.abs()) < click_pixels { return }
  @was_drag = true

  mast = desk.today.mast
  meters = (up / move.height * F64(mast.height())).round().to_int() else return
  rig = desk.workbook.rig_of(start.piece) else return let_go()
  if is_ignored(rig, meters) { return desk.drop_preview() }

  face = face_beside(start.face, (across / pixels_per_face).round().to_int_clamped(-2, 2))
  moved = start.piece.mounting()
  foot =
    spots.nearest_foot(mast, rig.turned_to(face), start.foot + meters, moved: moved) else return
  desk.preview(workbook => workbook.move_piece(start.piece, face, foot))
}

pub fn drop(release: PointerEvent) {
  if @grip?.pointer != release.id { return }
  @grip = none
  desk.keep_preview()
}

pub fn let_go() {
  @grip = none
  desk.drop_preview()
}

// `drawn` is the antenna that has the focus. The newcomer's may be away from where it asked to be.
pub fn press(piece: Piece, drawn: Antenna, key: KeyEvent) {
  if key.ctrl or key.alt or key.meta { return }
  step = if key.shift { long_step } else { 1 }
  (meters_up, faces_right) = match key.key {
    "ArrowUp" => (step, 0)
    "ArrowDown" => (-step, 0)
    "ArrowLeft" => (0, -1)
    "ArrowRight" => (0, 1)
    else => return
  }

  key.prevent_default()
  rig = desk.workbook.rig_of(piece) else return
  if is_ignored(rig, meters_up) { return }

  face = face_beside(drawn.face, faces_right)
  from = Rig { ..rig.turned_to(face), foot: drawn.foot }
  found = if meters_up == 0 {
    spots.nearest_foot(desk.today.mast, from, drawn.foot, moved: piece.mounting())
  } else {
    some(spots.nudged_foot(desk.today.mast, from, meters_up, moved: piece.mounting()))
  }

  let_go()
  foot = found else return notices.refuse("There's no room for it on that face.")
  desk.change(workbook => workbook.move_piece(piece, face, foot), in_run: desk.Run.nudge(piece))
}

// Three antennas move only up or down. They may be drawn away from the height that was asked for,
// so a sideways move mustn't even put them where they're drawn.
fn is_ignored(rig: Rig, meters_up: Int) -> Bool { rig.faces == :all_three and meters_up == 0 }

fn face_beside(face: Face, steps: Int) -> Face {
  Face.all[(Int(face) + steps).clamp(0, Face.all.size - 1)]
}
