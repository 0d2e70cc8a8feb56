import ../rules/animal { Range }
import ../rules/camera { Camera }
import ../rules/dive { Dive }

fn scenes_of(dive: Dive) -> List<Scene> { dive.sightings.map(it => Scene.around(it.animal, 0.0)) }

fn specks_in_front(span: Span, looks: u32) -> Int {
  animal = Animal { span, looks }
  Scene.around(animal, 0.0).specks.count(speck => speck.start.z < animal.position().z)
}

test "the snow's thickness and the animal's color change from one sighting to the next" {
  scenes = scenes_of(Dive(each(0..5)))
  for i in 1..scenes.size {
    expect scenes[i].specks.size != scenes[i - 1].specks.size
    expect scenes[i].residents[0].looks.hue != scenes[i - 1].residents[0].looks.hue
  }
}

test "thin, middling and thick snow are all common at each range" {
  scenes = List.filled_by(20, seed => Dive(seed)).flat_map(scenes_of)
  for range in Range.all {
    there = scenes.filter(scene => scene.residents[0].animal.range() == range)
    for least in [2200, 2800, 3400] {
      expect there.count(scene => least <= scene.specks.size <= least + 600) >= 10
    }
  }
}

test "an animal can have more specks in front of it than one of twice its size" {
  most = List.filled_by(30, looks => specks_in_front(100, u32(looks))).max() else 0
  fewest = List.filled_by(30, looks => specks_in_front(200, u32(looks))).min() else most
  expect most > fewest
}

// The specks that touch the animal's width before any sway, halo and all, and that it doesn't hide.
fn specks_over(animal: Animal, seconds: F64) -> List<Speck> {
  camera = Camera { focal_length: 1000.0 }
  Scene.around(animal, 0.0).specks.filter(speck => {
    spot = camera.project(speck.position(seconds))
    speck.start.z <= animal.position().z
      and spot.x.abs() - 1.9 * speck.radius * spot.scale <= animal.width_seen_by(camera) / 2.0
  })
}

test "however long one waits, the same specks pass over every size" (animal: Animal, seconds: u16) {
  over = specks_over(animal, F64(seconds))
  expect not over.is_empty()
  for span in [50, 600] {
    is_same = over == specks_over(Animal { ..animal, span }, F64(seconds))
    expect is_same
  }
}
