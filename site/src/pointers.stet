// The mouse and the fingers on the screen, and which of them steers.
import ./rules/vector { Vector }

// A finger works like a joystick, whose middle trails this many pixels behind it.
const stick_reach = 44.0

// A pen counts as a mouse.
pub type Device = mouse | finger

type Pointer =
  | away
  | mouse(pixel: Vector, is_down: Bool)
  | finger(id: Int, pixel: Vector, anchor: Vector)

pub type Pointers { pointer: Pointer = :away }

pub fn Pointers.new() -> Pointers { Pointers {} }

pub fn Pointers.is_any_down(self) -> Bool { @pointer is :mouse(_, true) | :finger(_, _, _) }

pub fn Pointers.press(edit self, id: Int, device: Device, pixel: Vector) {
  if device == :mouse {
    @pointer = :mouse(pixel, true)
  } else if @pointer is not :finger(_, _, _) {
    @pointer = :finger(id, pixel, pixel)
  }
}

pub fn Pointers.move(edit self, id: Int, device: Device, pixel: Vector) {
  if device == :mouse {
    @pointer = :mouse(pixel, @pointer is :mouse(_, true))
  } else if @pointer is :finger(steering, _, anchor) and steering == id {
    lag = min(anchor.distance_to(pixel), stick_reach)
    @pointer = :finger(id, pixel, pixel + (anchor - pixel).unit() * lag)
  } else {
    // A finger that was already down takes over if there's no other.
    @press(id, device, pixel)
  }
}

pub fn Pointers.lift(edit self, id: Int) {
  match @pointer {
    :mouse(pixel, _) => @pointer = :mouse(pixel, false)
    :finger(steering, _, _) => if steering == id { @pointer = :away }
    :away => {}
  }
}

pub fn Pointers.forget_idle_mouse(edit self) {
  if @pointer is :mouse(_, false) { @pointer = :away }
}

// The way that they point, from the player's place on the screen. It's zero if none of them steers.
pub fn Pointers.aim(self, player: Vector, needs_press: Bool) -> Vector {
  match @pointer {
    :mouse(pixel, is_down) if is_down or not needs_press => pixel - player
    :finger(_, pixel, anchor) => pixel - anchor
    else => Vector {}
  }
}
