// An octopus's shape and coloring. Lengths are shares of its span, and nothing here is told the
// real size, so neither the looks nor the pace of the arms can give it away.
import math { tau }
import random { Rng }

pub data Freckle { x: F64, y: F64, radius: F64 }
pub data Arm { side: F64, rank: Int, curl: F64, phase: F64 }
pub data Looks { hue: F64, has_fins: Bool, webbing: F64, freckles: List<Freckle>, arms: List<Arm> }

// A point on the middle line of an arm, and how thick the arm is there.
pub data Joint { x: F64, y: F64, radius: F64 }

const joints_per_arm = 44

// How far an octopus reaches above its middle, with a little to spare over its mantle and fins.
pub const reach_above = 0.4

// How far it reaches below depends on its pose, so there are three figures. A caption or a floor
// goes at the usual one, which an arm's tip passes about one time in twenty-five. A picture that's
// scaled to fit allows the ample one, which is hardly ever passed. What must never touch an arm
// keeps outside the utmost.
pub const usual_reach_below = 0.48
pub const ample_reach_below = 0.5
pub const utmost_reach_below = 0.53

// The height that a picture allows for it.
pub const ample_height = reach_above + ample_reach_below

// The arms are listed from left to right. Rank 0 is the outer pair.
pub fn Looks.new(seed: u32) -> Looks {
  var rng = random.new(seed)
  Looks {
    hue: 284.0 + 106.0 * rng.float(),
    has_fins: rng.chance(0.45),
    webbing: 0.26 + 0.2 * rng.float(),
    freckles: List.filled_by(rng.between(18, 60), _ => random_freckle(edit rng)),
    arms: List.filled_by(8, i => Arm {
      side: if i < 4 { -1.0 } else { 1.0 },
      rank: min(i, 7 - i),
      curl: (5.0 + 4.0 * rng.float())
        * if min(i, 7 - i) > 0 and rng.chance(0.3) { -1.0 } else { 1.0 },
      phase: tau * rng.float(),
    }),
  }
}

// Its place is in a circle of radius 1, which is stretched over the mantle.
fn random_freckle(edit rng: Rng) -> Freckle {
  angle = tau * rng.float()
  distance = 0.9 * rng.float().sqrt()
  Freckle {
    x: distance * angle.cos(),
    y: distance * angle.sin(),
    radius: 0.002 + 0.006 * rng.float().powi(2),
  }
}

// The arms ripple, but the outer pair always reaches exactly the span, and the others stay inside
// it.
pub fn Arm.joints(self, seconds: F64) -> List<Joint> {
  var joints = @free_joints(seconds)
  root = joints[0].x
  room = joints
    .filter(joint => joint.x > root)
    .map(joint => (0.5 - joint.radius - root) / (joint.x - root))
  limit = room.min() else 1.0
  stretch = if @rank == 0 { limit } else { min(0.92 * limit, 1.0) }
  for edit joint in joints { joint.x = @side * (root + (joint.x - root) * stretch) }
  joints
}

// Walks along the arm as if it were on the right. A heading of 0 is outward, and more is downward.
fn Arm.free_joints(self, seconds: F64) -> List<Joint> {
  rank = F64(@rank)
  length = 0.66 - 0.045 * rank
  var x = 0.07 - 0.019 * rank, y = 0.005 + 0.008 * rank, done = 0.0
  var joints = List<Joint>()
  for i in 0..=joints_per_arm {
    // The joints are closer together near the tip, where the arm curls.
    along = 1.0 - (1.0 - F64(i) / F64(joints_per_arm)).pow(1.5)
    ripple = 0.42 * along.sqrt() * (6.5 * along - 1.15 * seconds + @phase).sin()
    curl = @curl * along.powi(7) * (1.0 + 0.2 * (0.7 * seconds + @phase).sin())
    heading = 0.6 + 0.31 * rank - (1.35 - 0.36 * rank) * along + ripple - curl
    x += (along - done) * length * heading.cos()
    y += (along - done) * length * heading.sin()
    done = along
    joints.push(Joint { x, y, radius: 0.0022 + 0.031 * (1.0 - along).pow(1.15) })
  }

  joints
}

// How swollen the mantle is. It's never less than 1.
pub fn breath(seconds: F64) -> F64 { 1.025 + 0.025 * (1.4 * seconds).sin() }
