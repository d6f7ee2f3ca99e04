// What the player asks for in one tick. Wishes are saved, so their meaning mustn't change.
import ./vector { Vector }

// A wish is one of three things:
// - A direction, of any length. The stink turns that way, and a beetle dashes.
// - None, when the player has let go. In the countdown, one tick of that ends a dash.
// - `pointing_nowhere`, which is zero, when something is held but gives no direction. It isn't
//   dashing, so it doesn't begin a dash, but it doesn't end one either. Only the countdown is given
//   this. At other times such a hold is none.
pub type Wish = Vector?

pub const pointing_nowhere = Vector {}

pub spec fn is_dash(wish: Wish) -> Bool { wish is some(aim) and (aim.x != 0.0 or aim.y != 0.0) }
