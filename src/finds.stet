// The loose finds among which a child looks for the missing shard. They're all made before any is
// chosen to be the right one, and each could be, so nothing about them can tell which it is.
// Lengths are in millimeters.
import random { Rng }
import ./gaps
import ./geometry { Edge }
import ./matching
import ./packing { Placement, Room }
import ./plates { Plate }
import ./scissors

pub type FindCount = Int where 2 <= it <= 4, "must be from 2 to 4"

// Either paper has this much room. Whether finds fit in it decides which shard is missing, and that
// mustn't depend on the paper.
pub const room = Room { width: 190, height: 240 }

const min_difference = 4.0
const tries_per_find = 10

// `plate` is the incomplete plate as it's broken if this find is the right one. Being a shard of a
// whole plate, a find lies within it.
pub data Find { plate: Plate, shard: Size, placement: Placement }

pub fn Find.outline(self) -> [Edge] { @plate.shards[@shard] }

// The letter of the find at a position.
pub fn letter(at: Size) -> Str { "ABCD"[at..at + 1] }

// Picks a shard of the incomplete plate, and draws it in `count` new ways, whose cracks look like
// no others. It's none if no shard has room for that many.
pub fn make(edit rng: Rng, all: [Plate], incomplete: Size, count: FindCount) -> List<Find>? {
  require incomplete < all.size
  claim if result is some(made) {
    made.size == count and every find in made {
      is_version_of(find.plate, all[incomplete]) and find.placement.sheet == 0
    }
  }

  var shards = List.filled_by(all[incomplete].shards.size, shard => shard)
  rng.shuffle(edit shards)
  for shard in shards {
    if not gaps.is_small_and_at_rim(all[incomplete], shard) { continue }
    versions = versions_of(edit rng, all, incomplete, shard, count) else continue
    placements = packing.pack(edit rng, versions.map(plate => copy plate.shards[shard]), room)
    if placements.any(placement => placement.sheet != 0) { continue }
    return List.filled_by(count, at => Find {
      plate: versions[at],
      shard,
      placement: placements[at],
    })
  }

  none
}

spec fn is_version_of(plate: Plate, original: Plate) -> Bool {
  plate.rim == original.rim and plate.shards.size == original.shards.size
}

// Copies of a plate that differ in the cracks around one shard.
fn versions_of(
  edit rng: Rng,
  all: [Plate],
  incomplete: Size,
  shard: Size,
  count: FindCount,
) -> List<Plate>? {
  claim if result is some(made) {
    made.size == count and every plate in made { is_version_of(plate, all[incomplete]) }
  }

  var versions = List<Plate>(), drawn = copy all
  for _ in 0..count * tries_per_find {
    var version = copy all[incomplete]
    if not matching.redraw_around(edit rng, edit version, shard, drawn) { return none }
    if gaps.is_small_and_at_rim(version, shard)
        and versions.all(other => plainly_differ(version.shards[shard], other.shards[shard])) {
      drawn.push(version)
      versions.push(version)
      if versions.size == count { return versions }
    }
  }

  none
}

fn plainly_differ(a: [Edge], b: [Edge]) -> Bool { strays_from(a, b) and strays_from(b, a) }

// Only corners are measured, which errs toward false.
fn strays_from(outline: [Edge], other: [Edge]) -> Bool {
  outline.any(edge => geometry.distance_to(other, edge.from.mm()) >= min_difference)
}

// Whether each find can be cut out, and is a shard that may be missing when there are finds.
pub fn are_cuttable_rim_shards(all: [Find]) -> Bool {
  all.all(
    find => not scissors.is_sliver(find.outline())
      and gaps.is_small_and_at_rim(find.plate, find.shard)
  )
}

// Whether the finds all sit in the gap alike, and yet any two plainly differ.
pub fn differ_only_in_cracks(all: [Find]) -> Bool {
  for i, find in all {
    for other in all[..i] {
      if find.frame() != other.frame() or not plainly_differ(find.outline(), other.outline()) {
        return false
      }
    }
  }

  true
}

// What holds a find in the gap: its edges on the rim, and the ends of its cracks.
fn Find.frame(self) -> Set<Edge> {
  on_rim = @outline().filter(edge => @plate.rim.has(edge))
  Set.of(on_rim + @plate.cracks_around(@shard).map(crack => crack.ends()))
}
