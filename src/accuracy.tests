// These tests survey a buried villa at the spacings that clubs use, at any angle and in several
// kinds of ground. They judge each site by its worst line, since one false wall spoils a plan.
import random { Rng }
import ./buried_villa { bury_villa, from_middle }
import ./cleaning { clean }
import ./plan_errors { Errors, Truth, is_mostly_ground, mean_error, median }
import ./sketches { Spacing, cut_into_squares, displayed }
import ./survey { Survey }
import ./villa { uniform }

const noise = 1.5

// A spacing's position here is part of its sites' seeds, so add any new one at the end.
const club_spacings: [Spacing; 4] = [:coarse, :medium, :fine, :close]

type Ground =
  | level
  | sloping      // it rises along the lines, by as much as a wall in all
  | rolling      // the geology comes and goes
  | ditched      // the walls were robbed, and their trenches read low
  | obstructed   // a pond and a hedge weren't surveyed
  | littered     // with scrap iron
  | whole_units  // the instrument shows no decimals

// Faults besides those that every survey has.
data Walker {
  lag: Int = 0,            // every return line needs moving this many readings to the right
  stray_share: F64 = 0.0,  // of the lines have a strong stripe of their own
}

// Each has a list for each line of the whole site, which is three squares by three.
data Field { spacing: Spacing, readings: List<List<F64?>>, truth: List<List<Truth>> }

fn Field.walk(
  edit rng: Rng,
  spacing: Spacing,
  ground: Ground,
  degrees: Int,
  walker: Walker,
) -> Field {
  (height, width) = (3 * spacing.lines, 3 * spacing.readings)
  sign = if ground is :ditched { -1.0 } else { 1.0 }
  buried = bury_villa(edit rng, F64(degrees), height, width)
  walls = List.filled_by(height, y => List.filled_by(width, x => {
    sign * (buried[y].get(x + y % 2 * walker.lag) else 0.0)
  }))

  phase = uniform(edit rng, 0.0, 6.0)
  pond = (uniform(edit rng, -20.0, 20.0), uniform(edit rng, -20.0, 20.0))
  faults = List.filled_by(9, _ => (uniform(edit rng, 40.0, 70.0), uniform(edit rng, -4.0, 4.0)))
  var field = Field { spacing, readings: [], truth: [] }
  for y in 0..height {
    offsets = List.filled_by(3, column => {
      (zero, heading_error) = faults[y / spacing.lines * 3 + column]
      is_stray = walker.stray_share > 0.0 and rng.chance(walker.stray_share)
      stray = if is_stray { uniform(edit rng, -12.0, 12.0) } else { 0.0 }
      zero + F64(y % 2) * heading_error + 0.8 * rng.normal() + stray
    })

    var readings = List<F64?>(), truth = List<Truth>()
    for x in 0..width {
      (east, south) = (from_middle(x, width), from_middle(y, height))
      geology = match ground {
        :sloping => east / 4.0
        :rolling => 3.0 * (east / 6.0 + phase).sin()
        else => 0.0
      }

      iron = if ground is :littered and rng.chance(0.003) {
        uniform(edit rng, 60.0, 300.0)
      } else {
        0.0
      }

      value = walls[y][x] + geology + iron + offsets[x / spacing.readings] + noise * rng.normal()
      is_blank = ground is :obstructed
        and ((east - pond.0).hypot(south - pond.1) < 5.0 or south < east - 45.0)
      readings.push(
        if is_blank { none } else if ground is :whole_units { value.round() } else { value }
      )
      truth.push(Truth { wall: walls[y][x], geology })
    }

    field.readings.push(readings)
    field.truth.push(truth)
  }

  field
}

fn Field.survey(self) -> Survey {
  cut_into_squares(3, 3, @spacing.shape(), (x, y) => displayed(try @readings[y][x]))
}

// How far a plan is from the truth.
data Score {
  stripes: List<F64>,  // how far each line that's mostly ground is out, within its square
  worst_square: F64,
  worst_reading: F64,
  on_walls: Int,
  lost: Int,  // wall readings that have lost over half their height
  shifted: Int,
}

fn Score.worst_line(self) -> F64 { @stripes.max() else panic("there's plain ground") }

fn Score.usual_line(self) -> F64 { median(@stripes) }

fn Field.score(self) -> Score {
  cleaned = clean(@survey())
  var errors = Errors(cleaned, :as_entered, (x, y) => @truth[y][x])

  // A square is judged against the usual square, however few readings it has.
  errors.lower(median(errors.levels()))
  (levels, readings) = (errors.levels(), errors.readings())
  var stripes = List<F64>()
  for index, square in errors.squares {
    for line in square {
      if is_mostly_ground(line) and 2 * line.size >= @spacing.readings {
        stripes.push((mean_error(line) - levels[index]).abs())
      }
    }
  }

  Score {
    stripes,
    worst_square: levels.map(level => level.abs()).max() else panic("there are squares"),
    worst_reading: errors.worst(),
    on_walls: readings.count(reading => reading.is_on_wall()),
    lost: readings.count(reading => reading.has_lost_wall()),
    shifted: cleaned.squares.sum(square => square.lines.count(line => line.shift != 0)),
  }
}

// Surveys a site at each of these angles to the lines.
fn scores(
  spacing: Spacing,
  ground: Ground,
  angles: [Int],
  walker: Walker = Walker {},
) -> List<Score> {
  position = club_spacings.find(spacing) else panic("it's a club's spacing")
  angles.map(degrees => {
    var rng = random.new(1000 * position + 100 * Int(ground) + degrees)
    Field.walk(edit rng, spacing, ground, degrees, walker).score()
  })
}

// Noise alone leaves the usual line of n readings out by about 0.7 * noise / sqrt(n).
test "on level ground, no site has a false wall at any angle" {
  set_time_limit(120s)
  spacing = each(club_spacings)
  angles = [-4, -3, -2, -1, 0, 1, 2, 3, 4, 6, -8, 12, -18, 25, -35, 45, -55, 65, -80, 87, -89, 90]
  for score in scores(spacing, :level, angles) {
    expect score.worst_line() < 2.0 * noise
    expect score.usual_line() < noise / F64(spacing.readings).sqrt()
    expect score.worst_square < noise
    expect score.lost * 10 < score.on_walls
  }
}

// Noise alone leaves a site's worst reading out by about 6.5.
test "in any kind of ground, the plan has the walls and nothing else" {
  set_time_limit(120s)
  spacing = each(club_spacings)
  ground = each(Ground.all.filter(ground => ground is not :level))
  sites = scores(spacing, ground, [0, 1, -2, 3, -6, 10, -20, 45, -70, 87, 90])

  // Geology that rolls is partly taken for stripes and mismatches.
  square_limit = if ground is :rolling { 2.25 * noise } else { noise }
  for score in sites {
    expect score.worst_line() < 2.5 * noise
    expect score.worst_square < square_limit
    expect score.worst_reading < 12.0
    expect score.lost * 8 < score.on_walls
  }

  expect sites.count(score => score.worst_line() > 2.0 * noise) <= 1
  expect sites.sum(score => score.lost) * 50 < sites.sum(score => score.on_walls)

  // None of these lines is out of step.
  expect sites.sum(score => score.shifted) * 100 < sites.size * 9 * spacing.lines
}

// About 1 line in 9 has a stripe of over twice the noise here. README.md says when one is kept.
test "strong stray stripes are leveled, apart from a few that pass for walls" {
  set_time_limit(120s)
  angles = [0, 1, -2, 3, -6, 10, -20, 45, -70, 87, 90]
  sites = scores(each(club_spacings), :level, angles, Walker { stray_share: 0.15 })
  stripes = sites.flat_map(score => score.stripes)
  expect stripes.count(stripe => stripe > 2.0 * noise) * 180 < stripes.size
  expect sites.sum(score => score.lost) * 15 < sites.sum(score => score.on_walls)
}

// A wall that runs diagonally agrees as well with the lines beside it either way, so those are
// often left as they were entered.
test "late return lines are put back in step where they cross walls squarely" {
  set_time_limit(120s)
  spacing = each(club_spacings)
  lag = each(-1, 1) * spacing.readings / 20
  var crossing = 0, mended = 0, disturbed = 0
  for degrees in [0, 3, 70, 90] {
    var rng = random.new(degrees)
    field = Field.walk(edit rng, spacing, :level, degrees, Walker { lag })
    for square in clean(field.survey()).squares {
      for index, line in square.lines {
        truths = field.truth[square.row * spacing.lines + index].chunks(spacing.readings).list()
        if index % 2 == 0 {
          if line.shift != 0 { disturbed += 1 }
        } else if truths[square.column].any(truth => truth.wall > 7.0) {
          crossing += 1
          if line.shift == lag { mended += 1 }
        }
      }
    }
  }

  expect crossing >= 80 and mended * 3 >= crossing * 2
  expect disturbed <= 2
}
