// What's in the water.
import ../rules/animal { Animal, Span }
import ../rules/camera { Point }
import ./anatomy { Looks }
import ./snow { Speck }

pub data Resident { animal: Animal, position: Point, looks: Looks }

// Both lists go from the farthest to the nearest. `gloom` is from 0 to 1.
pub data Scene { residents: List<Resident>, specks: List<Speck>, gloom: F64 = 0.0 }

pub fn Scene.around(animal: Animal, gloom: F64) -> Scene {
  claim identical(result.gloom, gloom)
  claim result.residents.size == 1 and result.residents[0].animal == animal
  claim result.residents[0].position == Point { x: 0.0, y: 0.0, z: F64(animal.distance()) }

  resident = Resident { animal, position: animal.position(), looks: Looks(animal.looks) }
  Scene { residents: [resident], specks: snow.scatter(Int(animal.looks) + 1), gloom }
}

// Swap the animal for one of any other size, and its color, its pose, the snow and the water are
// all as they were.
pub proof fn size_changes_nothing_else(animal: Animal, span: Span, gloom: F64) {
  spec one = Scene.around(animal, gloom)
  spec other = Scene.around(Animal { ..animal, span }, gloom)
  claim identical(one.residents[0].looks, other.residents[0].looks)
  claim identical(one, Scene { ..other, residents: one.residents })
}
