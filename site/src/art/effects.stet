// Flying crumbs, exclamations and the close-up. They're all worked out from how long ago something
// happened, so there are no particles to keep track of.
import browser
import math { tau }
import ../rules/happening { Happening }
import ../rules/vector { Vector, toward, xy }
import ../rules/visitor { Who }
import ./faces { draw_head, look_after }
import ./sausage { stink_green }
import ./shot { Mold, Shot, posed }

pub data Recent { happening: Happening, seconds: F64 = 0.0 }

// No effect lasts longer than this.
pub const effect_seconds = 1.8

table last_words(who: Who) -> Str {
  :dowager   => "Well, really!"
  :colonel   => "Good gad!"
  :vicar     => "Deliver us!"
  :schoolboy => "Wasn’t me!"
  :professor => "Fascinat…"
  :sailor    => "Abandon ship!"
  :aunt      => "Ooh, me salts!"
  :nanny     => "Is that Baby?"
  :mayor     => "I resign!"
}

// How much a fainted visitor is still wobbling from the last beetle, from 0 to 1.
pub fn squash_of(ticket: Int, recents: [Recent]) -> F64 {
  bounce = recents.last_where(it => it.happening is :bounced(_, whose, _) and whose == ticket)
    else return 0.0
  max(1.0 - bounce.seconds * 1.4, 0.0)
}

pub fn draw_effect(shot: Shot, recent: Recent) {
  seconds = posed(recent.seconds)
  match recent.happening {
    :fainted(visitor, chain) => {
      draw_crumbs(shot, visitor.nose(), stink_green, 130, seconds)
      if chain > 1 {
        draw_cry(shot, "{chain} in a row!", visitor.nose() + xy(30, -60), seconds)
      }
    }
    :pram_loose(place) => draw_cry(shot, "Wheee!", place + xy(250.0 * seconds - 60.0, 70), seconds)
    :sneezed(place) => {
      draw_crumbs(shot, place, "#d9f2fa", 300, seconds)
      draw_cry(shot, "Atchoo!", place - xy(50, 50), seconds)
    }
    :bounced(breed, _, place) => if breed == :you {
      draw_cry(shot, "Boing!", place - xy(0, 60), seconds)
    }
    :bumped(_, place) => draw_crumbs(shot, place, "#ffd166", 70, seconds)
    :tumbled(_, place) => draw_crumbs(shot, place, stink_green, 70, seconds)
  }
}

fn draw_crumbs(shot: Shot, place: Vector, color: Str, reach: F64, seconds: F64) {
  life = 1.0 - seconds / 0.6
  if life <= 0.0 { return }
  mold = Mold { left: -14, top: -14, right: 14, bottom: 14 }
  for crumb in 0..10 {
    flown = reach * (1.0 - life * life * 0.8) * (0.6 + 0.2 * F64(crumb % 3))
    shot.at(
      place + toward(F64(crumb) / 10.0 * tau) * flown,
      () => {
        shot.model("crumb {color}", mold, (edit clay) => clay.egg(0, 0, 10, 8, color))
      },
      turn: F64(crumb),
      scale: xy(life, life),
    )
  }
}

fn draw_cry(shot: Shot, words: Str, place: Vector, seconds: F64) {
  if seconds < 0.7 {
    shot.at(place - xy(0, 50.0 * seconds), () => write(shot, words, 24), turn: -0.08)
  }
}

fn write(shot: Shot, words: Str, size: Int) {
  pen = shot.pen
  pen.font =
    "900 {size}px ui-rounded, 'Arial Rounded MT Bold', 'Trebuchet MS', 'DejaVu Sans', sans-serif"
  pen.text_align = :center
  pen.line_width = 7
  pen.stroke_style = "#2a1a30"
  pen.stroke_text(words, 0, 0)
  pen.fill_style = "#fff3cf"
  pen.fill_text(words, 0, 0)
}

// The latest victim's face, in a locket. It hangs on the left, which the stink has already passed.
pub fn draw_close_up(shot: Shot, recents: [Recent]) {
  recent = recents.last_where(it => it.happening is :fainted(_, _)) else return
  :fainted(visitor, _) = recent.happening else return
  mold = Mold { left: -108, top: -108, right: 108, bottom: 108 }

  // On an upright phone, the map is under the gauges, so the locket hangs lower.
  drop = if shot.reach.y > shot.reach.x { 310.0 } else { 235.0 }
  shot.at(shot.center - shot.reach + xy(128, drop), () => {
    shot.model("locket", mold, (edit clay) => {
      clay.ball(0, 0, 92, "#2f5f66")
      clay.coil("M92 0a92 92 0 1 0 0 1", 15, "#e8bc5c")
    })

    shot.at(
      xy(8, -4),
      () => draw_head(shot, visitor.who, look_after(recent.seconds)),
      scale: xy(1.9, 1.9),
    )
    shot.at(xy(0, 104), () => write(shot, last_words(visitor.who), 25))
    shot.at(xy(0, 130), () => write(shot, visitor.who.title, 16))
  }, turn: -0.06)
}

test "only the belly that was bounced on wobbles" {
  recents = [Recent { happening: :bounced(:you, 4, Vector {}) }]
  expect squash_of(4, recents) == 1.0 and squash_of(5, recents) == 0.0
}
