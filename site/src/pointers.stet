// The mouse and the fingers on the screen, and which of them steers.
import ./rules/vector { Vector }

// A finger works like a joystick, whose middle trails this many pixels behind it.
const stick_reach = 44.0

// A pen counts as a mouse.
pub type Device = mouse | finger

// A finger or a mouse button that's down. Only a finger has an anchor, which is its stick's middle.
data Press { id: Int, pixel: Vector, anchor: Vector? }

// The oldest press comes first.
pub type Pointers { presses: List<Press> = [], idle_mouse: Vector? = none }
  // A mouse with no button down is never waiting to take over from a press.
  claim @presses.is_empty() or @idle_mouse is none

pub fn Pointers.new() -> Pointers { Pointers {} }

pub fn Pointers.is_any_down(self) -> Bool {
  claim result == (@presses.size > 0)

  not @presses.is_empty()
}

pub fn Pointers.press(edit self, id: Int, device: Device, pixel: Vector) {
  // A new press goes behind all the others, and disturbs none of them.
  claim @presses.last()?.id == id
  claim identical(@presses[..@presses.size - 1], (old @presses).filter(it => it.id != id)[..])

  @lift(id)
  @idle_mouse = none
  @presses.push(Press { id, pixel, anchor: if device == :finger { pixel } else { none } })
}

pub fn Pointers.move(edit self, id: Int, device: Device, pixel: Vector) {
  // A move lets go of nothing, keeps the order, and changes no other pointer's press.
  claim @presses.size >= old @presses.size
  claim every i, before in old @presses {
    @presses[i].id == before.id and (before.id == id or identical(@presses[i], before))
  }

  // Moving a mouse never presses it.
  claim if device == :mouse { @presses.size == old @presses.size }

  if @presses.find_where(it => it.id == id) is some(at) {
    @presses[at].drag_to(pixel)
  } else if device == :finger {
    // It was already down when play began, or when a pause let go of it.
    @press(id, device, pixel)
  } else if @presses.is_empty() {
    @idle_mouse = pixel
  }
}

fn Press.drag_to(edit self, pixel: Vector) {
  @pixel = pixel
  anchor = @anchor else return
  @anchor = pixel + (anchor - pixel).unit() * min(anchor.distance_to(pixel), stick_reach)
}

fn Press.aim(self, player: Vector) -> Vector { @pixel - (@anchor else player) }

pub fn Pointers.lift(edit self, id: Int) {
  // Just that one is let go, and the others keep their order and the way that they point.
  claim identical(@presses, (old @presses).filter(it => it.id != id))

  lifted = @presses.first_where(it => it.id == id) else return
  @presses.retain(it => it.id != id)
  if @presses.is_empty() and lifted.anchor is none { @idle_mouse = lifted.pixel }
}

pub fn Pointers.forget_idle_mouse(edit self) {
  claim identical(@presses, old @presses)

  @idle_mouse = none
}

// The way that they point, from the player's place on the screen. It's zero if none of them steers.
pub fn Pointers.aim(self, player: Vector, needs_press: Bool) -> Vector {
  // While anything is down, nothing but the oldest press has a say.
  claim if not @presses.is_empty() { identical(result, @presses[0].aim(player)) }

  if @presses.first() is some(oldest) { return oldest.aim(player) }
  if @idle_mouse is some(pixel) and not needs_press { pixel - player } else { Vector {} }
}
