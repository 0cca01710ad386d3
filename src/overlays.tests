import random { Rng }
import ./cracking
import ./shapes { at }

type Length = Int where 14 <= it <= 170

fn crack(edit rng: Rng, length: Length) -> List<Edge> {
  cracking.jagged(edit rng, Edge { from: at(0, 0), to: at(length, 0) }, rng.float())
}

// One of the far corners of a range of poses, where a bound that's too tight would show.
fn extreme(edit rng: Rng, poses: Poses) -> Poses {
  signs = List.filled_by(3, _ => if rng.chance(0.5) { 1.0 } else { -1.0 })
  Poses {
    turn: poses.turn.rotate(geometry.direction(poses.angle_play * signs[0])),
    angle_play: 0.0,
    shift: poses.shift + poses.shift_play.times(vec2(signs[1], signs[2])),
    shift_play: vec2(0.0, 0.0),
  }
}

fn Poses.has(self, pose: Poses) -> Bool {
  off = pose.shift - @shift
  @turn.cross(pose.turn).atan2(@turn.dot(pose.turn)).abs() <= @angle_play + 1e-9
    and off.x.abs() <= @shift_play.x + 1e-9
    and off.y.abs() <= @shift_play.y + 1e-9
}

fn any_poses(edit rng: Rng) -> Poses {
  Poses {
    turn: geometry.direction(0.4 * rng.float() - 0.2),
    angle_play: 0.1 * rng.float().powi(3),
    shift: vec2(rng.float() - 0.5, rng.float() - 0.5) * 4.0,
    shift_play: vec2(rng.float().powi(3), rng.float().powi(3)) * 2.0,
  }
}

fn gap_in(pose: Poses, moved: Shape, fixed: Shape) -> F64 {
  widest_gap(moved, fixed, pose, F64.infinity()) else panic("no gap is infinite")
}

test "a pose that fits is in one of the first ranges" (seed: u32, length: Length) {
  var rng = random.new(seed)
  (moved, fixed) = (Shape.of(crack(edit rng, length)), Shape.of(crack(edit rng, length)))
  for _ in 0..20 {
    pose = extreme(edit rng, any_poses(edit rng))
    expect first_poses(moved, fixed, gap_in(pose, moved, fixed)).any(poses => poses.has(pose))
  }
}

test "a range that has a fitting pose is never ruled out" (seed: u32, length: Length) {
  var rng = random.new(seed)
  (moved, fixed) = (Shape.of(crack(edit rng, length)), Shape.of(crack(edit rng, length)))
  for _ in 0..20 {
    poses = any_poses(edit rng)
    limit = gap_in(extreme(edit rng, poses), moved, fixed) + 1e-9
    expect widest_gap(moved, fixed, poses, limit) is not none
  }
}

test "halving a range loses no pose" (seed: u32) {
  var rng = random.new(seed)
  poses = any_poses(edit rng)
  [low, high] = poses.halves(30.0)
  for _ in 0..20 {
    pose = extreme(edit rng, poses)
    expect low.has(pose) or high.has(pose)
  }

  middle = Poses { ..poses, angle_play: 0.0, shift_play: vec2(0.0, 0.0) }
  expect low.has(middle) and high.has(middle)
}
