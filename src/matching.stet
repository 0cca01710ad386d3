// Finds cracks that could be mistaken for each other, and redraws them. Lengths are in millimeters.
import random { Rng }
import ./cracking
import ./geometry { Edge }
import ./overlays { Shape }
import ./plates { Crack, Plate }
import ./rims { Course }
import ./scissors { is_sliver }

// About how far a child's scissors stray from a line.
const tolerance = 1.5

const tries_per_crack = 600
const tries_until_boldest = 100.0

// What's compared of a crack: its shape as a whole, and how it runs from each end on the rim.
pub type Profile { shape: Shape, courses: List<Course> }

fn Profile.of(plate: Plate, path: [Edge]) -> Profile {
  Profile { shape: Shape.of(path), courses: rims.courses(plate, path) }
}

fn can_fit(a: Profile, b: Profile, limit: F64) -> Bool {
  a.courses.any(course => b.courses.any(other => rims.can_fit(course, other, limit)))
    or overlays.can_fit(a.shape, b.shape, limit)
}

// Whether the shard on one side of a crack would seem to fit a shard beside the other. Shards can
// be turned but not flipped over, so a mirror image doesn't match.
fn look_alike(a: Profile, b: Profile) -> Bool { can_fit(a, b, tolerance) }

// A crack is redrawn even if it only comes near to matching. Just past the tolerance, `look_alike`
// can answer either way, and it mustn't refuse a finished puzzle.
fn is_taken(profile: Profile, seen: [Profile]) -> Bool {
  seen.any(earlier => can_fit(profile, earlier, tolerance + overlays.precision))
}

fn profiles_of_cracks(all: [Plate]) -> List<Profile> {
  all.flat_map(plate => plate.cracks().map(crack => Profile.of(plate, crack.path)))
}

pub fn profiles_around(plate: Plate, shard: Size) -> List<Profile> {
  plate.cracks_around(shard).map(crack => Profile.of(plate, crack.path))
}

// A false crack is one that's printed, but isn't on any of the plates.
pub fn has_look_alikes(all: [Plate], false_cracks: [Profile] = []) -> Bool {
  // No pair is skipped, whether it's on one plate, on two or on none.
  spec compared = profiles_of_cracks(all) + false_cracks
  claim result == any i, profile in compared {
    any j in 0..i { look_alike(profile, compared[j]) }
  }

  profiles = profiles_of_cracks(all) + false_cracks
  for i, profile in profiles {
    if profiles[..i].any(earlier => look_alike(profile, earlier)) { return true }
  }

  false
}

// Redraws each crack that looks like an earlier one, on this plate or on the others. Returns false
// if one of them has no room for a new shape.
pub fn make_distinct(edit rng: Rng, edit plate: Plate, others: [Plate]) -> Bool {
  claim plate.rim == (old plate).rim and plate.shards.size == (old plate).shards.size

  var seen = profiles_of_cracks(others)

  // Redrawing a crack leaves its ends where they are, so the rest of this list stays valid.
  for crack in plate.cracks() {
    var profile = Profile.of(plate, crack.path)
    if is_taken(profile, seen) {
      profile = redraw(edit rng, edit plate, crack, seen) else return false
    }

    seen.push(profile)
  }

  true
}

// Gives each of a shard's cracks a new course, which looks like no other of them and no crack of
// `others`. Returns false if one of them has no room for a new shape.
pub fn redraw_around(edit rng: Rng, edit plate: Plate, shard: Size, others: [Plate]) -> Bool {
  claim plate.rim == (old plate).rim and plate.shards.size == (old plate).shards.size

  var seen = profiles_of_cracks(others)
  for crack in plate.cracks_around(shard) {
    profile = redraw(edit rng, edit plate, crack, seen) else return false
    seen.push(profile)
  }

  true
}

fn redraw(edit rng: Rng, edit plate: Plate, crack: Crack, seen: [Profile]) -> Profile? {
  // Gentle shapes are easier to cut, but there are few of them, so later tries are bolder.
  for tried in 0..tries_per_crack {
    path = cracking.reroute(edit rng, crack, min(1.0, F64(tried) / tries_until_boldest))
    profile = Profile.of(plate, path)
    if is_taken(profile, seen) { continue }

    var redrawn = copy plate
    if not redrawn.redraw(crack, path) { continue }
    if is_sliver(redrawn.shards[crack.shard]) or is_sliver(redrawn.shards[crack.neighbor]) {
      continue
    }

    plate = redrawn
    return profile
  }

  none
}
