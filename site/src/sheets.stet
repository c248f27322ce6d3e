// A sheet of paper: what's dabbed on it, the blends that it's run in, and the spots that appear.
import json { Json }
import ./blends { Blend }
import ./dyes { Distance, Dye, Hue, look_alike }
import ./garments { Garment }
import ./wash { Wash }

pub type Sample = stain | garment(Garment)
pub Sample is Json

pub fn Sample.label(self) -> Str {
  match self {
    :stain => "Stain"
    :garment(garment) => garment.label
  }
}

pub fn Sample.dyes(self, wash: Wash) -> List<Dye> {
  claim if self == :stain { result == wash.stain }
  claim if self is :garment(garment) { result == wash.load.dyes[Int(garment)] }

  match self {
    :stain => wash.stain
    :garment(garment) => wash.load.dyes_in(garment)
  }
}

pub const lanes_on_a_sheet = 5

// A sheet is run once, and may then be turned and run again.
pub const runs_on_a_sheet = 2

pub data Sheet is Json { lanes: List<Sample> = [], runs: List<Blend> = [] }
  where lanes.size <= lanes_on_a_sheet and runs.size <= runs_on_a_sheet

pub fn Sheet.is_dry(self) -> Bool { @runs.is_empty() }

pub fn Sheet.has_run(self, sample: Sample) -> Bool {
  claim result == (@lanes.has(sample) and @runs.size > 0)

  @lanes.has(sample) and not @is_dry()
}

pub fn Sheet.is_turned(self) -> Bool { @runs.size == runs_on_a_sheet }

// Turning a sheet in the blend that it's just had would show nothing new, so that's refused.
pub fn Sheet.can_run(self, blend: Blend) -> Bool {
  not @lanes.is_empty() and not @is_turned() and not @runs.has(blend)
}

// The sheet as it would be after one more run.
pub fn Sheet.after(self, blend: Blend) -> Sheet {
  require not @is_turned()
  claim result.lanes == @lanes and result.runs == @runs + [blend]

  Sheet { ..self, runs: @runs + [blend] }
}

// Whether this sheet still shows all that the earlier one did. If that had been run, this has the
// same dabs and the same runs, and at most has been turned since.
pub spec fn Sheet.follows(self, earlier: Sheet) -> Bool {
  if earlier.is_dry() { return true }
  @lanes == earlier.lanes
    and @runs.size >= earlier.runs.size
    and every run, blend in earlier.runs { @runs[run] == blend }
}

// What the eye sees of a dye: its hue, and how far it went in each run.
pub data Spot { hue: Hue, distances: List<Distance> }

pub fn spot_of(dye: Dye, runs: [Blend]) -> Spot {
  claim result.hue == dye.hue and result.distances.size == runs.size
  claim every i in 0..runs.size { result.distances[i] == dye.distance(runs[i]) }

  Spot { hue: dye.hue, distances: runs.map(blend => dye.distance(blend)) }
}

// Dyes that look alike make a single spot, which gives no sign of how many are in it.
pub fn spots_of(dyes: [Dye], runs: [Blend]) -> List<Spot> {
  claim every dye in dyes { result.has(spot_of(dye, runs)) }
  claim every spot in result {
    any dye in dyes { spot == spot_of(dye, runs) }
  }

  var spots = List<Spot>()
  for dye in dyes {
    spot = spot_of(dye, runs)
    if not spots.has(spot) { spots.push(spot) }
  }

  spots.sorted_by(spot => (Int(spot.hue), spot.distances[..]))
}

// The hints reason with `look_alike` and the player with spots, so the two have to agree.
pub proof fn lookalikes_share_a_spot(one: Dye, other: Dye, runs: [Blend]) {
  claim look_alike(one, other, runs) == (spot_of(one, runs) == spot_of(other, runs))
}

// The dyes that would make this spot in these runs.
pub fn Spot.candidates(self, runs: [Blend]) -> List<Dye> {
  claim every dye: Dye { result.has(dye) == (spot_of(dye, runs) == self) }

  Dye.all.filter(dye => spot_of(dye, runs) == self)
}

pub fn Spot.describe(self) -> Text {
  match @distances {
    [first] => "{@hue.name} at {first} cm"
    [first, second] => "{@hue.name} at {first} cm, then {second} cm"
    else => @hue.name
  }
}
