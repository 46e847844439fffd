// The pictures that come with the program.
import shading { vec2 }
import ../paper/sheet { Sheet }
import ./animals
import ./picture { Picture }
import ./places
import ./plants
import ./strip { Place }

pub type Subject = koi | plum_tree | sailboat | butterfly | cat | sunflower | snail | mountain

pub fn Subject.next(self) -> Subject { Subject.all[(Int(self) + 1) % Subject.all.size] }

// Odd and even places have their pictures at opposite ends of the sheet, so the ink has far to go.
pub fn picture_of(subject: Subject, place: Place, sheet: Sheet) -> Picture {
  sketch = match subject {
    :koi => animals.koi()
    :plum_tree => plants.plum_tree()
    :sailboat => places.sailboat()
    :butterfly => animals.butterfly()
    :cat => animals.cat()
    :sunflower => plants.sunflower()
    :snail => animals.snail()
    :mountain => places.mountain()
  }

  shift = if sheet.format is :landscape { vec2(280, 0) } else { vec2(0, 280) }
  sketch.placed(sheet.size / 2 + (if place % 2 == 0 { -shift } else { shift }), 880)
}
