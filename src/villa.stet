// Invents what lies under a practice field: a winged villa with a bathhouse, inside a ditch.
// Lengths are in meters, and strengths in nanoteslas.
import math { tau }
import random { Rng }

pub data Point { x: F64, y: F64 }

pub fn Point.distance(self, other: Point) -> F64 { (@x - other.x).hypot(@y - other.y) }

// A straight length of wall or ditch, whose effect fades over about `width` on each side.
data Trace { from: Point, to: Point, width: F64, strength: F64 }

fn Trace.effect(self, point: Point) -> F64 {
  dx = @to.x - @from.x
  dy = @to.y - @from.y
  along = ((point.x - @from.x) * dx + (point.y - @from.y) * dy) / (dx * dx + dy * dy)
  nearest = along.clamp(0.0, 1.0)
  across_x = point.x - @from.x - nearest * dx
  across_y = point.y - @from.y - nearest * dy
  widths_squared = (across_x * across_x + across_y * across_y) / (@width * @width)
  if widths_squared > 9.0 { 0.0 } else { @strength * (-widths_squared).exp() }
}

// The traces are laid out square to the villa, with its porch at the origin.
pub type Villa { porch: Point, angle: F64, traces: List<Trace> = [] }

pub fn Villa.invent(edit rng: Rng, porch: Point) -> Villa {
  turn = if rng.chance(0.5) { 1.0 } else { -1.0 }
  var villa = Villa { porch, angle: turn * uniform(edit rng, 9.0, 24.0).to_radians() }
  reach = uniform(edit rng, 16.0, 21.0)
  back = -uniform(edit rng, 9.0, 11.5)

  // The main range is a row of rooms behind a corridor.
  villa.add_room(edit rng, -reach, back, reach, 0.0)
  villa.add_wall(edit rng, -reach, -3.0, reach, -3.0)
  villa.add_room(edit rng, -2.0, 0.0, 2.0, 3.0)
  villa.add_wall(edit rng, -4.0, back, -4.0, -3.0)
  villa.add_wall(edit rng, 4.0, back, 4.0, -3.0)
  villa.add_arc(Point { x: 0.0, y: back }, 4.0, (0.5, 1.0), 0.5, 6.5)
  for side in [-1.0, 1.0] {
    var x = 4.0 + uniform(edit rng, 2.5, 6.0)
    while x < reach - 2.5 {
      villa.add_wall(edit rng, side * x, back, side * x, -3.0)
      x += uniform(edit rng, 2.5, 6.0)
    }

    villa.add_wing(edit rng, side * reach, side * (reach - uniform(edit rng, 6.0, 8.0)))
  }

  bath_side = if rng.chance(0.5) { 1.0 } else { -1.0 }
  villa.add_bathhouse(edit rng, bath_side * (reach + 5.0), uniform(edit rng, -4.0, 4.0))

  // A well in the courtyard, and the gully of an older roundhouse.
  villa.add_arc(Point { x: uniform(edit rng, -4.0, 4.0), y: 10.0 }, 1.3, (0.0, 1.0), 0.45, 6.0)
  villa.add_arc(Point { x: -bath_side * (reach + 6.5), y: 6.0 }, 4.0, (0.05, 0.95), 0.5, -2.5)
  villa.add_ditch(reach + 12.5, back - 8.0, 22.0)
  villa
}

pub fn uniform(edit rng: Rng, low: F64, high: F64) -> F64 { low + (high - low) * rng.float() }

// Some walls have been robbed for their brick, and are fainter.
fn Villa.add_wall(edit self, edit rng: Rng, x1: F64, y1: F64, x2: F64, y2: F64) {
  strength = if rng.chance(0.12) { 3.0 } else { uniform(edit rng, 5.5, 7.5) }
  from = Point { x: x1, y: y1 }
  @traces.push(Trace { from, to: Point { x: x2, y: y2 }, width: 0.5, strength })
}

fn Villa.add_room(edit self, edit rng: Rng, left: F64, top: F64, right: F64, bottom: F64) {
  @add_wall(edit rng, left, top, right, top)
  @add_wall(edit rng, right, top, right, bottom)
  @add_wall(edit rng, right, bottom, left, bottom)
  @add_wall(edit rng, left, bottom, left, top)
}

fn Villa.add_wing(edit self, edit rng: Rng, outer: F64, inner: F64) {
  var y = 0.0
  for _ in 0..rng.between(2, 3) {
    depth = uniform(edit rng, 4.0, 6.0)
    @add_room(edit rng, outer, y, inner, y + depth)
    y += depth
  }
}

// Two rooms, and a half-round plunge pool.
fn Villa.add_bathhouse(edit self, edit rng: Rng, x: F64, y: F64) {
  @add_room(edit rng, x - 2.3, y - 4.0, x + 2.3, y + 4.0)
  @add_wall(edit rng, x - 2.3, y, x + 2.3, y)
  @add_arc(Point { x, y: y + 4.0 }, 2.3, (0.0, 0.5), 0.5, 7.0)
}

// Leaves a gateway opposite the porch.
fn Villa.add_ditch(edit self, reach: F64, back: F64, front: F64) {
  for side in [-1.0, 1.0] {
    corners = [(0.0, back), (reach, back), (reach, front), (3.0, front)].map(((x, y)) => {
      Point { x: side * x, y }
    })

    for index in 1..corners.size {
      @traces.push(Trace {
        from: corners[index - 1],
        to: corners[index],
        width: 0.9,
        strength: -3.0,
      })
    }
  }
}

// `turns` says where the arc starts and ends, as fractions of a circle.
fn Villa.add_arc(
  edit self,
  center: Point,
  radius: F64,
  turns: (F64, F64),
  width: F64,
  strength: F64,
) {
  points = List.filled_by(13, index => {
    angle = tau * (turns.0 + (turns.1 - turns.0) * F64(index) / 12.0)
    Point { x: center.x + radius * angle.cos(), y: center.y + radius * angle.sin() }
  })

  for index in 1..points.size {
    @traces.push(Trace { from: points[index - 1], to: points[index], width, strength })
  }
}

// What a perfect instrument would read at this point in the field.
pub fn Villa.effect(self, point: Point) -> F64 {
  x = point.x - @porch.x
  y = point.y - @porch.y
  turned = Point { x: x * @angle.cos() + y * @angle.sin(), y: y * @angle.cos() - x * @angle.sin() }
  var strongest = 0.0
  for trace in @traces {
    effect = trace.effect(turned)
    if effect.abs() > strongest.abs() { strongest = effect }
  }

  strongest
}
