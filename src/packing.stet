// Turns shards and packs them onto sheets. Each one slides up the sheet until it meets those that
// are already there. Lengths are in millimeters, and a sheet is divided into columns 1 mm wide.
import random { Rng }
import vectors { vec2 }
import ./geometry { Edge, Point, Vector }

// The blank paper around each shard. Two shards are about twice this far apart.
const padding = 2.0

// The least that a finished sheet may leave between two shards, and between a shard and the margin.
const min_gap = 3.0
const min_inset = 1.0

// No shard is printed so near upright that it shows how it sits in its plate.
const min_turn_degrees = 20

const turns_tried = 32

// The part of a sheet that shards may use.
pub data Room { width: Size, height: Size }

// A shard is turned clockwise about its plate's center, and that center is then put at `center`,
// which is measured from the room's top left corner.
pub data Placement { sheet: Size, degrees: Int, center: Vector }

pub fn Placement.apply(self, place: Vector) -> Vector { turned(place, @degrees) + @center }

fn turned(place: Vector, degrees: Int) -> Vector {
  place.rotate(geometry.direction(F64(degrees).to_radians()))
}

// The rows that a turned and padded shard takes up in each column, when its plate's center is at
// `center`.
type Footprint { degrees: Int, center: Vector, columns: List<Span> }
type Span { top: Int, bottom: Int }

// A place for a footprint. A lower cost is better.
type Spot { left: Size, down: Int, cost: Int }

// The 1 mm squares of a sheet that are set aside for one shard.
data Patch { left: Size, down: Int, columns: List<Span> }

spec fn has_square(patch: Patch, x: Int, y: Int) -> Bool {
  0 <= x - patch.left < patch.columns.size
    and patch.columns[x - patch.left].top <= y - patch.down < patch.columns[x - patch.left].bottom
}

// `taken` says how far down each column is taken.
type Sheet { room: Room, taken: List<Int>, patches: ProofOnly<List<Patch>> = proof_only([]) }
  claim @taken.size == @room.width
  claim every depth in @taken { 0 <= depth <= @room.height }
  // Every patch is within what's taken, and so inside the room.
  claim every patch in @patches {
    every x: Int {
      every y: Int {
        if has_square(patch, x, y) { x < @taken.size and 0 <= y < @taken[x] }
      }
    }
  }
  // No square is given to two shards.
  claim every i, patch in @patches {
    every j in 0..i {
      every x: Int {
        every y: Int {
          not (has_square(patch, x, y) and has_square(@patches[j], x, y))
        }
      }
    }
  }

// Whether a footprint at this spot is inside the room, and below all that's taken.
spec fn is_free(sheet: Sheet, columns: [Span], spot: Spot) -> Bool {
  spot.left + columns.size <= sheet.taken.size and every at, span in columns {
    sheet.taken[spot.left + at] <= spot.down + span.top
      and spot.down + span.bottom <= sheet.room.height
  }
}

fn Sheet.reserve(edit self, columns: [Span], spot: Spot) {
  proved require is_free(self, columns, spot)
  claim @patches == old @patches + [Patch { left: spot.left, down: spot.down, columns }]

  @patches = proof_only(@patches + [Patch { left: spot.left, down: spot.down, columns }])
  for at, span in columns {
    @taken[spot.left + at] = max(@taken[spot.left + at], spot.down + span.bottom)
  }
}

// Returns a placement for each shard, in order. Each has to fit on an empty sheet, however it's
// turned.
pub fn pack(edit rng: Rng, shards: [List<Edge>], room: Room) -> List<Placement> {
  claim result.size == shards.size
  claim is_clear(shards, result, room)

  var sheets = List<Sheet>(), placements = List<(Size, Placement)>()

  // The largest go first, which leaves small ones to fill the gaps.
  for at in List.filled_by(shards.size, at => at).sorted_by(at => -geometry.area(shards[at])) {
    footprints = List.filled_by(turns_tried, _ => {
      footprint(shards[at], rng.between(min_turn_degrees, 360 - min_turn_degrees))
    })

    placements.push((at, place(edit sheets, footprints, room)))
  }

  in_order = placements.sorted_by(((at, _)) => at).map(((_, placement)) => placement)
  if not is_clear(shards, in_order, room) { panic("a shard is too near another, or the margin") }
  in_order
}

// Measures the outlines as they'll be drawn, and knows nothing of columns or footprints.
fn is_clear(shards: [List<Edge>], placements: [Placement], room: Room) -> Bool {
  if placements.size != shards.size { return false }
  placed = List.filled_by(shards.size, at => {
    geometry.outline_through(
      shards[at].map(edge => Point.nearest(placements[at].apply(edge.from.mm())))
    )
  })

  for at, outline in placed {
    if not outline.all(edge => room.holds(edge.from.mm())) { return false }
    for other in 0..at {
      if placements[other].sheet != placements[at].sheet { continue }
      if not geometry.are_apart(outline, placed[other], min_gap) { return false }
    }
  }

  true
}

fn Room.holds(self, place: Vector) -> Bool {
  min_inset <= place.x <= F64(@width) - min_inset
    and min_inset <= place.y <= F64(@height) - min_inset
}

// Puts one of a shard's footprints on the first sheet that has room.
fn place(edit sheets: List<Sheet>, footprints: [Footprint], room: Room) -> Placement {
  // The shard is put on the patch that was just set aside for it.
  claim result.sheet < sheets.size
    and sheets[result.sheet].patches.last() is some(patch)
    and any shape in footprints {
      result.degrees == shape.degrees
        and patch.columns == shape.columns
        and identical(result.center, shape.center + vec2(F64(patch.left), F64(patch.down)))
    }

  for sheet in 0..=sheets.size {
    if sheet == sheets.size {
      sheets.push(Sheet { room, taken: List.filled(room.width, 0) })
    }

    (chosen, spot) = best_spot(sheets[sheet], footprints) else continue

    shape = footprints[chosen]
    sheets[sheet].reserve(shape.columns, spot)
    center = shape.center + vec2(F64(spot.left), F64(spot.down))
    return Placement { sheet, degrees: shape.degrees, center }
  }

  panic("a shard is larger than a sheet")
}

fn best_spot(sheet: Sheet, footprints: [Footprint]) -> (Size, Spot)? {
  claim if result is some((at, spot)) {
    at < footprints.size and is_free(sheet, footprints[at].columns, spot)
  }

  var best: (Size, Spot)? = none
  for at, shape in footprints {
    for left in 0..=sheet.room.width - shape.columns.size {
      spot = slide(sheet.taken, shape.columns, left, sheet.room) else continue
      if best is not some((_, rival)) or spot.cost < rival.cost { best = (at, spot) }
    }
  }

  best
}

// Where a footprint stops in these columns, or none if it would hang off the bottom. A spot costs
// more the lower it is, and the more paper it traps above it.
fn slide(taken: [Int], columns: [Span], left: Size, room: Room) -> Spot? {
  claim if result is some(spot) {
    spot.left == left and every at, span in columns {
      taken[left + at] <= spot.down + span.top and spot.down + span.bottom <= room.height
    }
  }

  var down = 0
  for at, span in columns {
    down = max(down, taken[left + at] - span.top)
    if down + span.bottom > room.height { return none }  // Most tries are on a full sheet.
  }

  var lowest = 0, trapped = 0
  for at, span in columns {
    lowest = max(lowest, down + span.bottom)
    trapped += down + span.top - taken[left + at]
  }

  if lowest > room.height { return none }
  Spot { left, down, cost: 20 * lowest + trapped }
}

fn footprint(shard: [Edge], degrees: Int) -> Footprint {
  // Places around the outline, at most half a millimeter apart.
  var places = List<Vector>()
  for edge in shard {
    (from, to) = (turned(edge.from.mm(), degrees), turned(edge.to.mm(), degrees))
    steps = cell(edge.length() * 2.0) + 1
    for step in 0..steps { places.push(from.mix(to, F64(step) / F64(steps))) }
  }

  var low = places[0]
  for place in places { low = low.min(place) }
  center = vec2(padding, padding) - low

  var columns = List<Span>()
  for place in places {
    // This is the top left corner of the square of padding around the place.
    corner = place - low
    last = cell(corner.x + 2.0 * padding)
    while columns.size <= last { columns.push(Span { top: Int.max_value(), bottom: 0 }) }
    for edit span in columns[cell(corner.x)..=last] {
      span.top = min(span.top, cell(corner.y))
      span.bottom = max(span.bottom, cell(corner.y + 2.0 * padding) + 1)
    }
  }

  Footprint { degrees, center, columns }
}

// The row or column that a distance falls in.
fn cell(mm: F64) -> Int { mm.floor().to_int() else panic("a shard's size is finite") }
