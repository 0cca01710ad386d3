// Finds cracks that could be mistaken for each other, and redraws them. Lengths are in millimeters.
import random { Rng }
import ./cracking
import ./overlays { Shape }
import ./plates { Crack, Plate }
import ./scissors { is_sliver }

// About how far a child's scissors stray from a line.
const tolerance = 1.5

const tries_per_crack = 600
const tries_until_boldest = 100.0

// Whether the shard on one side of a crack would seem to fit a shard beside the other. Shards can
// be turned but not flipped over, so a mirror image doesn't match.
fn look_alike(a: Shape, b: Shape) -> Bool { overlays.can_fit(a, b, tolerance) }

// A crack is redrawn even if it only comes near to matching. Just past the tolerance, `look_alike`
// can answer either way, and it mustn't refuse a finished puzzle.
fn is_taken(shape: Shape, seen: [Shape]) -> Bool {
  seen.any(earlier => overlays.can_fit(shape, earlier, tolerance + overlays.precision))
}

fn shapes_of_cracks(all: [Plate]) -> List<Shape> {
  all.flat_map(plate => plate.cracks().map(crack => Shape.of(crack.path)))
}

pub fn has_look_alikes(all: [Plate]) -> Bool {
  // No pair is skipped, whether it's on one plate or on two.
  claim result == any i, shape in shapes_of_cracks(all) {
    any j in 0..i { look_alike(shape, shapes_of_cracks(all)[j]) }
  }

  shapes = shapes_of_cracks(all)
  for i, shape in shapes {
    if shapes[..i].any(earlier => look_alike(shape, earlier)) { return true }
  }

  false
}

// Redraws each crack that looks like an earlier one, on this plate or on the others. Returns false
// if one of them has no room for a new shape.
pub fn make_distinct(edit rng: Rng, edit plate: Plate, others: [Plate]) -> Bool {
  claim plate.rim == (old plate).rim and plate.shards.size == (old plate).shards.size

  var seen = shapes_of_cracks(others)

  // Redrawing a crack leaves its ends where they are, so the rest of this list stays valid.
  for crack in plate.cracks() {
    var shape = Shape.of(crack.path)
    if is_taken(shape, seen) {
      shape = redraw(edit rng, edit plate, crack, seen) else return false
    }

    seen.push(shape)
  }

  true
}

fn redraw(edit rng: Rng, edit plate: Plate, crack: Crack, seen: [Shape]) -> Shape? {
  // Gentle shapes are easier to cut, but there are few of them, so later tries are bolder.
  for tried in 0..tries_per_crack {
    path = cracking.reroute(edit rng, crack, min(1.0, F64(tried) / tries_until_boldest))
    shape = Shape.of(path)
    if is_taken(shape, seen) { continue }

    var redrawn = copy plate
    if not redrawn.redraw(crack, path) { continue }
    if is_sliver(redrawn.shards[crack.shard]) or is_sliver(redrawn.shards[crack.neighbor]) {
      continue
    }

    plate = redrawn
    return shape
  }

  none
}
