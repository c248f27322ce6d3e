// How a run plays out on the screen. Its result is settled before any of this is shown.

const turning_seconds = 1.6
const creep_seconds = 3.2
const drying_seconds = 0.7

// Each field goes from 0 to 1, in turn. The default is a sheet at rest.
pub data Motion { turned: F64 = 1.0, crept: F64 = 1.0, dried: F64 = 1.0 }

pub fn motion_after(seconds: F64, is_turn: Bool) -> Motion {
  creep_start = if is_turn { turning_seconds } else { 0.0 }
  Motion {
    turned: if is_turn { fraction(seconds, 0.0, turning_seconds) } else { 1.0 },
    // A solvent soaks in quickly at first, and slows as it climbs.
    crept: 1.0 - (1.0 - fraction(seconds, creep_start, creep_seconds)).pow(1.7),
    dried: fraction(seconds, creep_start + creep_seconds, drying_seconds),
  }
}

pub fn Motion.is_over(self) -> Bool { @dried == 1.0 }

// How far `value` is through the stretch that begins at `start`, from 0 to 1.
pub fn fraction(value: F64, start: F64, length: F64) -> F64 {
  ((value - start) / length).clamp(0.0, 1.0)
}

pub fn between(from: F64, to: F64, part: F64) -> F64 { from + (to - from) * part }

expect motion_after(0.0, false) == Motion { crept: 0.0, dried: 0.0 }
expect motion_after(3.2, false) == Motion { crept: 1.0, dried: 0.0 }
expect motion_after(0.8, true) == Motion { turned: 0.5, crept: 0.0, dried: 0.0 }
expect motion_after(60.0, true) == Motion {}
