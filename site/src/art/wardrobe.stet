// Coats and hats.
import ../rules/visitor { Who }
import ./clay { Clay }
import ./faces { skin_of }
import ./shot { Mold, Shot }

table coat_of(who: Who) -> Literal {
  :dowager   => "#b476d6"
  :colonel   => "#d9a441"
  :vicar     => "#343550"
  :schoolboy => "#ec6a4a"
  :professor => "#3aa6a8"
  :sailor    => "#3f78d1"
  :aunt      => "#f590ad"
  :nanny     => "#8fc3ee"
  :mayor     => "#e23b3b"
}

const linen = "#fbf4e2"
const leather = "#34242e"
const gold = "#f5cd54"

// A standing body, with the origin between its feet.
pub fn draw_body(shot: Shot, who: Who, is_flustered: Bool) {
  mold = Mold { left: -62, top: -who.height - 24.0, right: 66, bottom: 12 }
  shot.model(
    "body {who.name} {is_flustered}",
    mold,
    (edit clay) => sculpt_body(edit clay, who, is_flustered),
  )
}

fn sculpt_body(edit clay: Clay, who: Who, is_flustered: Bool) {
  neck = 20.0 - who.height
  girth = if who is :vicar | :schoolboy { 32.0 } else { 44.0 }
  if is_flustered {
    sculpt_arm(edit clay, who, -14, neck + 24.0, -46, neck + 16.0)
  }

  for x in [-11.0, 12.0] {
    clay.coil("M{x} -26V-6", 11, "#59485e")
    clay.egg(x - 6.0, -3, 14, 7, leather)
  }

  clay.slab(
    "M-16 {neck}C{-girth} {neck + 26.0} {-girth} -26 -24 -19Q0 -12 24 -19C{girth - 6.0} -26 {girth - 8.0} {neck + 20.0} 17 {neck}Z",
    coat_of(who),
    depth: 12,
  )
  clay.thumbprint(-8, -38, 14)
  sculpt_front(edit clay, who, -10, neck + 10.0)
  if is_flustered {
    sculpt_arm(edit clay, who, 16, neck + 22.0, 48, neck - 12.0)
  } else {
    sculpt_arm(edit clay, who, 16, neck + 20.0, 10, neck * 0.4)
  }
}

// A body that's flat on its back, with the origin at its belly button and its head at the top.
pub fn draw_sprawl(shot: Shot, who: Who) {
  mold = Mold { left: -76, top: -66, right: 76, bottom: 90 }
  shot.model("sprawl {who.name}", mold, (edit clay) => {
    for side in [-1.0, 1.0] {
      clay.coil("M{side * 13.0} 30L{side * 24.0} 62", 12, "#59485e")
      clay.egg(side * 30.0, 68, 9, 14, leather, tilt: side * -0.7)
      sculpt_arm(edit clay, who, side * 24.0, -24, side * 58.0, -30.0 + side * 16.0)
    }

    clay.egg(0, 0, 37, 42, coat_of(who))
    clay.thumbprint(-10, 6, 18)
    sculpt_front(edit clay, who, 0, -30)
  })
}

fn sculpt_arm(edit clay: Clay, who: Who, x: F64, y: F64, hand_x: F64, hand_y: F64) {
  clay.coil("M{x} {y}Q{x * 2.0} {y + 10.0} {hand_x} {hand_y}", 13, coat_of(who))
  clay.ball(hand_x, hand_y, 8, skin_of(who))
}

// Whatever is worn down the front, starting from the collar.
fn sculpt_front(edit clay: Clay, who: Who, x: F64, y: F64) {
  match who {
    :dowager | :mayor => for bead in -3..=3 {
      clay.ball(
        x + F64(bead) * 6.0,
        y + 16.0 - F64(bead * bead) * 1.6,
        4,
        if who == :mayor { gold } else { linen },
      )
    }
    :vicar => clay.coil("M{x - 9.0} {y + 2.0}q12 5 26 0M{x} {y + 20.0}v22m-7 -15h14", 5, linen)
    :nanny => clay.slab("M{x - 8.0} {y + 6.0}h15l8 48q-18 8 -34 0z", linen, depth: 5)
    :sailor => clay.coil(
      "M{x - 12.0} {y + 14.0}q14 6 30 0M{x - 17.0} {y + 28.0}q18 7 38 0M{x - 18.0} {y + 42.0}q20 7 40 0",
      5,
      linen,
    )
    :colonel | :schoolboy | :professor | :aunt => for button in 0..3 {
      clay.ball(x - 3.0, y + 8.0 + F64(button) * 11.0, 3.4, linen)
    }
  }
}

// The origin is in the middle of the brim.
pub fn draw_hat(shot: Shot, who: Who) {
  shot.model(
    "hat {who.name}",
    Mold { left: -52, top: -58, right: 56, bottom: 20 },
    (edit clay) => sculpt_hat(edit clay, who),
  )
}

fn sculpt_hat(edit clay: Clay, who: Who) {
  dome = "M-21 0C-24 -34 24 -34 21 0Z"
  (crown, brim, color) = match who {
    :dowager => (dome, "M-42 2Q0 -6 42 4", "#8b4fb5")
    :colonel => ("M-26 0C-24 -42 24 -42 26 0Z", "M-32 2Q0 -2 34 4", "#efe0b6")
    :vicar => ("M-18 0C-18 -22 18 -22 18 0Z", "M-36 0H36", "#343550")
    :schoolboy => ("M-23 3C-22 -24 24 -24 24 3Z", "M-36 0H-12", "#ec6a4a")
    :professor => ("M-17 0L-21 -42Q0 -48 21 -42L17 0Z", "M-30 -3Q0 4 30 -3", "#4a3a48")
    :sailor => ("M-20 0L-28 -14Q0 -26 28 -14L20 0Z", "M-20 0H20", linen)
    :aunt => (dome, "M-28 2Q0 -3 30 4", "#f7c948")
    :nanny => ("M-19 0V-19H19V0Z", "M-33 0H33", "#35508c")
    :mayor => ("M-40 0Q-18 -10 0 -38Q18 -10 40 0Z", "M-40 0H40", leather)
  }

  if who is :dowager | :mayor {
    clay.slab("M6 -14Q4 -54 46 -48Q34 -24 6 -14Z", linen, depth: 5)
  }

  clay.slab(crown, color, depth: 7)
  clay.coil(brim, 8, color)
  if who is :aunt | :nanny | :sailor { clay.ball(-4, -18, 6.5, "#e5394f") }
}
