// The three solvents, and the blends that can be mixed from them.
import json { Json }

pub table Solvent | label: Str {
  water           | "water"
  vinegar         | "vinegar"
  spirit          | "spirit"
}

pub const measures_in_a_blend = 4

// A blend's name has a letter for each measure that goes into it.
pub table Blend | water: Int | vinegar: Int | spirit: Int {
  wwww          | 4          | 0            | 0
  wwwv          | 3          | 1            | 0
  wwvv          | 2          | 2            | 0
  wvvv          | 1          | 3            | 0
  vvvv          | 0          | 4            | 0
  wwws          | 3          | 0            | 1
  wwvs          | 2          | 1            | 1
  wvvs          | 1          | 2            | 1
  vvvs          | 0          | 3            | 1
  wwss          | 2          | 0            | 2
  wvss          | 1          | 1            | 2
  vvss          | 0          | 2            | 2
  wsss          | 1          | 0            | 3
  vsss          | 0          | 1            | 3
  ssss          | 0          | 0            | 4
}

pub Blend is Json

claim every blend: Blend {
  blend.water + blend.vinegar + blend.spirit == measures_in_a_blend
}

pub fn Blend.measures_of(self, solvent: Solvent) -> Int {
  match solvent {
    :water => @water
    :vinegar => @vinegar
    :spirit => @spirit
  }
}

// Describes the blend as its recipe, such as "3 water + 1 spirit".
pub fn Blend.recipe(self) -> Text {
  used = Solvent.all.filter(solvent => @measures_of(solvent) > 0)
  if used is [only] { return "pure {only.label}" }
  used.map(solvent => "{@measures_of(solvent)} {solvent.label}").join(" + ")
}

expect Blend.vvvv.recipe() == "pure vinegar"
expect Blend.wwws.recipe() == "3 water + 1 spirit"
expect Blend.wvss.recipe() == "1 water + 1 vinegar + 2 spirit"

test "each blend is mixed as its name says" {
  blend = each(Blend.all)
  expect blend.name
    == "w".repeat(blend.water) + "v".repeat(blend.vinegar) + "s".repeat(blend.spirit)
}
