// An animal's size and where it is. Lengths are in centimeters.
import json { Json }
import ./camera { Camera, Point }

// From arm tip to arm tip.
pub type Span = Int where 50 <= it <= 600

// Every animal is this many of its own spans away, so they all look the same size. If the size on
// screen were random instead, an animal that looked larger would tend to be larger.
pub const spans_away = 3

pub table Range | label: Str | least_span: Span | most_span: Span {
  near          | "Near"     | 50               | 116
  middle        | "Middle"   | 117              | 266
  far           | "Far"      | 267              | 600
}

// `looks` is the seed of its coloring and its pose.
pub data Animal is Json { span: Span, looks: u32 = 0 }

pub fn Animal.distance(self) -> Int { @span * spans_away }

// It hangs straight ahead of the middle of the rail.
pub fn Animal.position(self) -> Point { Point { z: F64(@distance()) } }

pub fn Animal.range(self) -> Range {
  claim result.least_span <= @span <= result.most_span

  if @distance() < 350 { :near } else if @distance() < 800 { :middle } else { :far }
}

// How many pixels it covers from tip to tip.
pub fn Animal.width_seen_by(self, camera: Camera) -> F64 {
  F64(@span) * camera.project(@position()).scale
}

// Whatever its size, an animal starts in the middle of the window, a third of the focal length
// wide.
pub proof fn all_start_alike(animal: Animal, camera: Camera) {
  require camera.x == 0.0, 10.0 <= camera.focal_length <= 100_000.0

  claim (animal.width_seen_by(camera) - camera.focal_length / 3.0).abs() <= 1e-6
  claim camera.project(animal.position()).x.abs() <= 1e-6
  claim camera.project(animal.position()).y.abs() <= 1e-6
}
