import ./rules/vector { xy }

table Hand | device: Device {
  mouse    | :mouse
  pen      | :mouse
  thumb    | :finger
  index    | :finger
  middle   | :finger
}

// A hand presses if it's up, and lifts if it's down. A finger can only move while it's down.
type Step = toggle(Hand, x: i8, y: i8) | move(Hand, x: i8, y: i8) | key

const player = xy(300, 200)

// A hand that's down, and the pointers as they'd be if there were no other.
data Solo { hand: Hand, alone: Pointers }

test "whatever the others do, the one that's been down longest steers as it would alone" (
  steps: List<Step>,
) {
  var together = Pointers(), down = List<Solo>()

  // Where a mouse was last seen, if nothing has been down since and no key has been pressed.
  var idle: Vector? = none
  for step in steps {
    match step {
      :toggle(hand, _, _) if down.find_where(it => it.hand == hand) is some(at) => {
        together.lift(Int(hand))
        if down.size == 1 and hand.device == :mouse {
          idle = player + down[at].alone.aim(player, true)
        }

        down.remove(at)
      }
      :toggle(hand, x, y) => {
        together.press(Int(hand), hand.device, xy(F64(x), F64(y)))
        var alone = Pointers()
        alone.press(Int(hand), hand.device, xy(F64(x), F64(y)))
        down.push(Solo { hand, alone })
        idle = none
      }
      :move(hand, x, y) => {
        pixel = xy(F64(x), F64(y))
        if down.find_where(it => it.hand == hand) is some(at) {
          down[at].alone.move(Int(hand), hand.device, pixel)
        } else if hand.device == :finger {
          continue
        }

        together.move(Int(hand), hand.device, pixel)
        if down.is_empty() { idle = pixel }
      }
      :key => {
        together.forget_idle_mouse()
        idle = none
      }
    }

    expect together.is_any_down() == not down.is_empty()
    for needs_press in [true, false] {
      expect together.aim(player, needs_press)
        == if down.first() is some(eldest) {
          eldest.alone.aim(player, true)
        } else if idle is some(pixel) and not needs_press {
          pixel - player
        } else {
          Vector {}
        }
    }
  }
}

test "a mouse points from the player, and a finger from a middle that trails 44 pixels behind it" {
  (device, first, second) =
    each((Device.mouse, xy(100, 0), xy(70, 0)), (Device.finger, xy(44, 0), xy(14, 0)))

  var one = Pointers()
  one.press(1, device, player)
  one.move(1, device, xy(400, 200))
  expect one.aim(player, true) == first
  one.move(1, device, xy(370, 200))
  expect one.aim(player, true) == second
}
