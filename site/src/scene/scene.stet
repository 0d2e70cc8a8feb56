// What's in the water.
import ../rules/animal { Animal }
import ../rules/camera { Point }
import ./anatomy { Looks }
import ./snow { Speck }

pub data Resident { animal: Animal, position: Point, looks: Looks }

// Both lists go from the farthest to the nearest. `gloom` is from 0 to 1.
pub data Scene { residents: List<Resident>, specks: List<Speck>, gloom: F64 = 0.0 }

pub fn Scene.around(animal: Animal, gloom: F64) -> Scene {
  resident = Resident { animal, position: animal.position(), looks: Looks(animal.looks) }
  Scene { residents: [resident], specks: snow.scatter(Int(animal.looks) + 1), gloom }
}
