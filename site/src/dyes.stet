// The invented dyes, and how far each blend carries them.
import ./blends { Blend, measures_in_a_blend }

// Dyes of one hue look exactly alike, on cloth and on paper.
pub type Hue = pink | blue | yellow | green

// The last three columns say how strongly each solvent pulls on the dye.
pub table Dye | label: Str   | hue: Hue | water: Int | vinegar: Int | spirit: Int {
  blushine    | "Blushine"   | :pink    | 2          | 3            | 4
  prawnol     | "Prawnol"    | :pink    | 2          | 6            | 4
  rhubarbin   | "Rhubarbin"  | :pink    | 2          | 8            | 2
  flamingine  | "Flamingine" | :pink    | 2          | 8            | 4
  puddline    | "Puddline"   | :blue    | 10         | 7            | 8
  duskol      | "Duskol"     | :blue    | 6          | 8            | 12
  denimite    | "Denimite"   | :blue    | 8          | 6            | 10
  mackerelin  | "Mackerelin" | :blue    | 10         | 7            | 10
  custardine  | "Custardine" | :yellow  | 11         | 12           | 3
  waspol      | "Waspol"     | :yellow  | 7          | 11           | 6
  yolkite     | "Yolkite"    | :yellow  | 8          | 11           | 3
  canarine    | "Canarine"   | :yellow  | 9          | 10           | 5
  gherkinol   | "Gherkinol"  | :green   | 6          | 0            | 2
  mossine     | "Mossine"    | :green   | 5          | 2            | 0
  frogite     | "Frogite"    | :green   | 4          | 4            | 0
  sproutin    | "Sproutin"   | :green   | 3          | 0            | 1
}

pub const farthest_distance = 10

// Distances are whole centimeters, so two spots either line up or plainly don't.
pub type Distance = Int where 1 <= it <= farthest_distance

// This depends on nothing but the dye and the blend: not on the garment, the sheet or the wash.
pub fn Dye.distance(self, blend: Blend) -> Distance {
  pull = @water * blend.water + @vinegar * blend.vinegar + @spirit * blend.spirit
  (pull / measures_in_a_blend).clamp(1, farthest_distance)
}

// Whether the two dyes make the same spot in each of these blends.
pub fn look_alike(one: Dye, other: Dye, blends: [Blend]) -> Bool {
  one.hue == other.hue and blends.all(blend => one.distance(blend) == other.distance(blend))
}

// The blends in which all of these dyes would climb different distances. There are none unless
// there are several dyes to tell apart.
pub fn parting_blends(dyes: [Dye]) -> List<Blend> {
  claim every blend: Blend {
    result.has(blend)
      == (dyes.size > 1 and every one in dyes {
        every other in dyes { one == other or one.distance(blend) != other.distance(blend) }
      })
  }

  if dyes.size < 2 { return [] }
  Blend.all.filter(blend => {
    dyes.all(one => dyes.all(other => one == other or one.distance(blend) != other.distance(blend)))
  })
}

// No two dyes are inseparable.
claim every one: Dye {
  every other: Dye {
    one == other or any blend: Blend { one.distance(blend) != other.distance(blend) }
  }
}
