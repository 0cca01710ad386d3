// A whole puzzle: several broken plates, their shards mixed, and one shard withheld.
import random { Rng }
import ./cracking
import ./finds { Find, FindCount }
import ./gaps
import ./geometry { Edge }
import ./matching
import ./plates { Plate }
import ./scissors

// Each plate has a picture of its own, and there are eight.
pub type PlateCount = Int where 2 <= it <= 8, "must be from 2 to 8"

// Past 16, cracks get so short that they run out of shapes that can be told apart.
pub type ShardCount = Int where 3 <= it <= 16, "must be from 3 to 16"

const tries_per_plate = 200
const tries_per_puzzle = 200

// Names one shard of one plate, by their positions.
pub data Piece { plate: Size, shard: Size }

// The printed pieces are in the order of their numbers, and any finds in that of their letters.
pub type Puzzle {
  pub readonly plates: List<Plate>,
  pub readonly printed: List<Piece>,
  pub readonly withheld: Piece,
  pub readonly finds: List<Find>,
}
  claim is_shard_of(@plates, @withheld)
  claim all_but_one(@plates, @printed, @withheld)
  claim has_no_slivers(@plates)
  claim cracks_all_differ(@plates, false_finds(@finds, outline_of(@plates, @withheld)))
  claim @finds.is_empty() or has_one_answer(@finds, outline_of(@plates, @withheld))
  claim finds.are_cuttable_rim_shards(@finds) and finds.differ_only_in_cracks(@finds)
  // The incomplete plate can be rebuilt and named, and could be whichever find was the right one.
  claim gaps.hang_together(@plates[@withheld.plate].shards, @withheld.shard)
  claim every find in @finds { gaps.hang_together(find.plate.shards, find.shard) }
  claim gaps.leaves_half_the_middle(outline_of(@plates, @withheld))
  claim every find in @finds { gaps.leaves_half_the_middle(find.outline()) }

// No way was found to break a plate without a sliver or two matching cracks, to make finds, or to
// leave a gap that children can work around.
pub type NoRoom {}

spec fn is_shard_of(all: [Plate], piece: Piece) -> Bool {
  piece.plate < all.size and piece.shard < all[piece.plate].shards.size
}

spec fn outline_of(all: [Plate], piece: Piece) -> [Edge] { all[piece.plate].shards[piece.shard] }

// Every shard but the withheld one is printed once, and nothing else is.
spec fn all_but_one(all: [Plate], printed: [Piece], withheld: Piece) -> Bool {
  every piece: Piece {
    printed.count(each => each == piece)
      == if is_shard_of(all, piece) and piece != withheld { 1 } else { 0 }
  }
}

fn has_no_slivers(all: [Plate]) -> Bool {
  all.all(plate => plate.shards.all(shard => not scissors.is_sliver(shard)))
}

// Whether no two cracks match, among those of the plates and of the false finds.
fn cracks_all_differ(all: [Plate], wrong: [Find]) -> Bool {
  false_cracks = wrong.flat_map(find => matching.profiles_around(find.plate, find.shard))
  not matching.has_look_alikes(all, false_cracks)
}

fn false_finds(offered: [Find], gap: [Edge]) -> List<Find> {
  offered.filter(find => find.outline() != gap)
}

fn has_one_answer(offered: [Find], gap: [Edge]) -> Bool {
  offered.count(find => find.outline() == gap) == 1
}

// Each plate has `printed_each` printed shards, so counting them doesn't give the answer away. The
// incomplete plate is broken into one more.
pub fn make(
  edit rng: Rng,
  plate_count: PlateCount,
  printed_each: ShardCount,
  find_count: FindCount? = none,
) -> Puzzle {
  claim if succeeds {
    result.plates.size == plate_count and every at, plate in result.plates {
      plate.rim == Plate.round().rim
        and plate.shards.size == printed_each + if at == result.withheld.plate { 1 } else { 0 }
    }
  }

  claim if succeeds { result.finds.size == (find_count else 0) }

  incomplete = rng.below(plate_count)

  // With finds this goes unused, as they choose the shard. It still has to be drawn, and drawn
  // here, or every later draw would change, and with them the puzzle that each seed makes.
  drawn_shard = rng.below(printed_each + 1)

  // If there's no room for finds, or the gap would spoil its plate, every plate is broken afresh.
  // Later plates have bolder cracks, so the incomplete one would stand out if it alone were done
  // again. The gap is judged last, since steering an earlier choice would change what other seeds
  // make, and their folders could no longer be topped up.
  for _ in 0..tries_per_puzzle {
    var all = List<Plate>()
    for at in 0..plate_count {
      plate = next_plate(edit rng, printed_each + if at == incomplete { 1 } else { 0 }, all)
      all.push(plate)
    }

    made = match find_count {
      none => withhold_shard(edit rng, all, Piece { plate: incomplete, shard: drawn_shard })
      some(count) => withhold_find(edit rng, all, incomplete, count)
    }

    if made is some(puzzle) { return puzzle }
  }

  fail NoRoom {}
}

// A puzzle with no finds, or none if this shard's gap would spoil its plate.
fn withhold_shard(edit rng: Rng, take all: List<Plate>, withheld: Piece) -> Puzzle? {
  if not gaps.leaves_plate_solvable(all[withheld.plate], withheld.shard) { return none }
  check_and_mix(edit rng, all, withheld, [])
}

// A puzzle whose missing shard is one of `count` finds, or none if there's no room for them, or the
// gap of any would spoil the plate.
fn withhold_find(
  edit rng: Rng,
  take all: List<Plate>,
  incomplete: Size,
  count: FindCount,
) -> Puzzle? {
  offered = try finds.make(edit rng, all, incomplete, count)
  if not offered.all(find => gaps.leaves_plate_solvable(find.plate, find.shard)) { return none }

  // Nothing may be redrawn or tried again after this draw, or some finds would be likelier.
  right = offered[rng.below(count)]
  all[incomplete] = right.plate
  check_and_mix(edit rng, all, Piece { plate: incomplete, shard: right.shard }, offered)
}

// Measures the slivers, cracks and finds once more, and panics if the search let a bad one through.
// The gap is for the caller to judge.
fn check_and_mix(
  edit rng: Rng,
  take all: List<Plate>,
  withheld: Piece,
  take offered: List<Find>,
) -> Puzzle {
  proved require withheld.plate < all.size
    and gaps.leaves_plate_solvable(all[withheld.plate], withheld.shard)
  proved require every find in offered { gaps.leaves_plate_solvable(find.plate, find.shard) }
  claim result.plates == old all
    and result.withheld == withheld
    and result.finds.size == (old offered).size

  gap = all[withheld.plate].shards[withheld.shard]
  if not has_no_slivers(all) or not cracks_all_differ(all, false_finds(offered, gap)) {
    panic("a sliver or a pair of matching cracks got through")
  }

  if not finds.are_cuttable_rim_shards(offered) or not finds.differ_only_in_cracks(offered) {
    panic("an unfair find got through")
  }

  if not offered.is_empty() and not has_one_answer(offered, gap) {
    panic("there isn't just one find that fits")
  }

  printed = mix(edit rng, all, withheld)
  Puzzle { plates: all, printed, withheld, finds: offered }
}

fn next_plate(edit rng: Rng, shard_count: Size, earlier: [Plate]) -> Plate {
  claim if succeeds {
    result.rim == Plate.round().rim and result.shards.size == shard_count
  }

  for _ in 0..tries_per_plate {
    var plate = cracking.break_plate(edit rng, shard_count) else continue
    if matching.make_distinct(edit rng, edit plate, earlier) { return plate }
  }

  fail NoRoom {}
}

fn mix(edit rng: Rng, all: [Plate], withheld: Piece) -> List<Piece> {
  claim all_but_one(all, result, withheld)

  var pieces = List<Piece>()
  for plate in 0..all.size {
    for shard in 0..all[plate].shards.size {
      invariant every piece: Piece {
        is_done = is_shard_of(all[..plate], piece) or (piece.plate == plate and piece.shard < shard)
        pieces.count(each => each == piece) == if is_done and piece != withheld { 1 } else { 0 }
      }

      piece = Piece { plate, shard }
      if piece != withheld { pieces.push(piece) }
    }
  }

  rng.shuffle(edit pieces)
  pieces
}

pub fn Puzzle.outline(self, piece: Piece) -> [Edge] { @plates[piece.plate].shards[piece.shard] }

// The position of the find that completes the plate, or none if there are no finds.
pub fn Puzzle.right_find(self) -> Size? {
  claim (result is none) == @finds.is_empty()
  claim every at, find in @finds { (find.outline() == @outline(@withheld)) == (result == at) }

  @finds.find_where(find => find.outline() == @outline(@withheld))
}

// Numbers follow the mixed order, and the withheld shard has the last, so that neither a number nor
// a gap among them is a clue.
pub fn Puzzle.number(self, piece: Piece) -> Int {
  require piece.plate < @plates.size, piece.shard < @plates[piece.plate].shards.size
  claim if piece == @withheld {
    result == @printed.size + 1
  } else {
    1 <= result <= @printed.size and @printed[result - 1] == piece
  }

  (@printed.find(piece) else @printed.size) + 1
}
