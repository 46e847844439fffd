// The pictures that come with the program.
import shading { vec2 }
import ../paper/sheet { Sheet }
import ./animals
import ./picture { Picture }
import ./places
import ./plants

// The program holds two pictures at a time.
pub type Side = first | second

pub fn Side.other(self) -> Side {
  if self is :first { :second } else { :first }
}

pub type Subject = koi | plum_tree | sailboat | butterfly | cat | sunflower | snail | mountain

pub fn Subject.next(self) -> Subject { Subject.all[(Int(self) + 1) % Subject.all.size] }

// The two sides' pictures lie toward opposite ends of the sheet, so that the ink has far to go.
pub fn picture_of(subject: Subject, side: Side, sheet: Sheet) -> Picture {
  sketch = match subject {
    :koi => animals.koi()
    :plum_tree => plants.plum_tree()
    :sailboat => places.sailboat()
    :butterfly => animals.butterfly()
    :cat => animals.cat()
    :sunflower => plants.sunflower()
    :snail => animals.snail()
    :mountain => places.mountain()
  }

  shift = if sheet.format is :landscape { vec2(280, 0) } else { vec2(0, 280) }
  sketch.placed(sheet.size / 2 + (if side is :first { -shift } else { shift }), 880)
}
