// How a run plays out on the screen. Its result is settled before any of this is shown.

const creep_seconds = 3.2
const drying_seconds = 0.7

// Each field goes from 0 to 1, in turn. The default is a sheet at rest.
pub data Motion { crept: F64 = 1.0, dried: F64 = 1.0 }

pub fn motion_after(seconds: F64) -> Motion {
  Motion {
    // A solvent soaks in quickly at first, and slows as it climbs.
    crept: 1.0 - (1.0 - fraction(seconds, 0.0, creep_seconds)).pow(1.7),
    dried: fraction(seconds, creep_seconds, drying_seconds),
  }
}

pub fn Motion.is_over(self) -> Bool { @dried == 1.0 }

// How far `value` is through the stretch that begins at `start`, from 0 to 1.
pub fn fraction(value: F64, start: F64, length: F64) -> F64 {
  ((value - start) / length).clamp(0.0, 1.0)
}

pub fn between(from: F64, to: F64, part: F64) -> F64 { from + (to - from) * part }

expect motion_after(0.0) == Motion { crept: 0.0, dried: 0.0 }
expect motion_after(3.2) == Motion { crept: 1.0, dried: 0.0 }
expect motion_after(60.0) == Motion {}
