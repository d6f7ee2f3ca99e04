// The modelling tools. Everything on the screen is made of balls, slabs and coils of plasticine,
// lit from the upper left. The shading is slow, so it's done once for each sprite (see shot.stet).
import browser
import math { tau }
import random

pub type Pen = CanvasRenderingContext2D

// `pixels` is how many there are to a centimeter. `luck` nudges each piece, so that no two
// modellings of a thing are quite alike.
pub data Clay { pen: Pen, pixels: F64, luck: random.Rng }

pub fn Clay.jitter(edit self, amount: F64) -> F64 { (@luck.float() * 2.0 - 1.0) * amount }

pub fn Clay.ball(edit self, x: F64, y: F64, radius: F64, color: Str) {
  @egg(x, y, radius, radius, color)
}

pub fn Clay.egg(edit self, x: F64, y: F64, across: F64, down: F64, color: Str, tilt: F64 = 0.0) {
  outline = Path2D()
  slack = min(min(across, down) * 0.06, 0.9)
  outline.ellipse(
    x,
    y,
    across + @jitter(slack),
    down + @jitter(slack),
    tilt + @jitter(0.03),
    0,
    tau,
  )
  @press(outline, color, min(min(across, down) * 0.5, 14.0))
}

// `outline` is an SVG path, and `depth` is how far in from the edge it's rounded.
pub fn Clay.slab(edit self, outline: Str, color: Str, depth: F64 = 8.0) {
  @press(Path2D(outline), color, depth)
}

// A rolled snake of clay along an SVG path.
pub fn Clay.coil(edit self, line: Str, width: F64, color: Str) {
  path = Path2D(line)
  @pen.save()
  @nudge()
  @pen.translate(width * 0.1, width * 0.14)
  @stroke(path, width, "rgb(25 8 30 / 0.3)")
  @pen.translate(-width * 0.1, -width * 0.14)
  @stroke(path, width, color)
  @stroke(path, width, "rgb(40 10 50 / 0.3)")
  for layer in 1..=7 {
    @pen.translate(-width * 0.022, -width * 0.028)
    @pen.global_alpha = if layer <= 4 { 0.5 } else { 0.1 }
    @stroke(path, width * (1.0 - 0.115 * F64(layer)), if layer <= 4 { color } else { "#fff6dc" })
  }

  @pen.restore()
}

// A line that's scored with a knife.
pub fn Clay.groove(edit self, line: Str, width: F64 = 1.4) {
  path = Path2D(line)
  @pen.save()
  @nudge()
  @pen.translate(0.6, 0.8)
  @stroke(path, width, "rgb(255 240 220 / 0.22)")
  @pen.translate(-0.6, -0.8)
  @stroke(path, width, "rgb(50 12 30 / 0.5)")
  @pen.restore()
}

pub fn Clay.thumbprint(edit self, x: F64, y: F64, radius: F64) {
  tilt = @jitter(3.0)
  @pen.save()
  @pen.global_composite_operation = :source_atop
  for ring in 1..=radius.to_int_clamped(1, 40) {
    ridge = Path2D()
    start = @jitter(3.0)
    ridge.ellipse(x, y, F64(ring), F64(ring) * 0.72, tilt, start, start + 4.4)
    @stroke(
      ridge,
      0.8,
      if ring % 2 == 0 { "rgb(50 10 40 / 0.15)" } else { "rgb(255 245 225 / 0.13)" },
    )
  }

  @pen.restore()
}

fn Clay.nudge(edit self) {
  (x, y) = (@jitter(0.6), @jitter(0.6))
  @pen.translate(x, y)
}

fn Clay.stroke(self, path: Path2D, width: F64, color: Str) {
  pen = @pen
  pen.line_cap = :round
  pen.line_join = :round
  pen.line_width = width
  pen.stroke_style = color
  pen.stroke(path)
}

// The shading is built up from thin glazes, since a canvas's blur is far too slow.
fn Clay.press(edit self, outline: Path2D, color: Str, depth: F64) {
  @pen.save()
  @nudge()
  @cast_shadow(outline, min(depth, 4.0))
  @pen.fill_style = color
  @pen.fill(outline)
  @pen.clip(outline)
  glazes = (depth * @pixels * 0.7).to_int_clamped(3, 16)
  @darken_rim(outline, depth, glazes)
  @brighten_rim(outline, depth, glazes)
  @pen.restore()
}

fn Clay.cast_shadow(self, outline: Path2D, spread: F64) {
  @pen.translate(0, spread * 0.4)
  for glaze in 1..=3 {
    @stroke(outline, spread * F64(glaze) * 0.5, "rgb(25 8 30 / 0.09)")
  }

  @pen.translate(0, -spread * 0.4)
}

fn Clay.darken_rim(self, outline: Path2D, depth: F64, glazes: Int) {
  step = depth / F64(glazes)
  @pen.save()
  for glaze in 1..=glazes {
    @pen.translate(-step * 0.4, -step * 0.55)
    @stroke(outline, step * F64(glaze) * 1.5, "rgb(55 10 55 / {0.5 / F64(glazes)})")
  }

  @pen.restore()
}

// Whatever is outside the outline slides in from the upper left, and leaves a crescent of light.
fn Clay.brighten_rim(edit self, outline: Path2D, depth: F64, glazes: Int) {
  step = depth / F64(glazes)
  outside = Path2D("M-2000 -2000H2000V2000H-2000Z")
  outside.add_path(outline)
  @pen.fill_style = "rgb(255 244 214 / {0.4 / F64(glazes)})"
  for _ in 0..glazes {
    @pen.translate(step * 0.7, step)
    @pen.fill(outside, :evenodd)
  }
}
