// A wash is known by its cycle and its number.
import ./wash { Cycle }

pub const last_wash_number = 999

pub type WashNumber = Int where 1 <= it <= last_wash_number, "Choose a number from 1 to 999."

pub data WashName { cycle: Cycle, number: WashNumber }

pub fn WashName.new(cycle: Cycle, number: WashNumber) -> WashName { WashName { cycle, number } }

pub fn WashName.label(self) -> Text { "{@cycle.label}, no. {@number}" }

expect WashName(:boil, 7).label() == "Boil wash, no. 7"

// Where a name stands alone in a save, it's a pair, such as ["cottons",7].
pub WashName is StandIn {
  is_lossless = true
  fn stand_in(self) -> (Cycle, WashNumber) { (@cycle, @number) }
  fn from_stand_in(take pair: (Cycle, WashNumber)) -> WashName? { WashName(pair.0, pair.1) }
}
