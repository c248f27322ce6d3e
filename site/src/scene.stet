// All that the bench's canvas shows at one moment.
import ./blends { Blend }
import ./dyes { Hue }
import ./evidence { can_trace_stain }
import ./layout { Layout, Point, Pose }
import ./motion { Motion, between }
import ./sheets { Sample, Sheet, Spot, runs_on_a_sheet, spots_of }
import ./wash { Wash }

pub data Lane { sample: Sample, hues: List<Hue>, spots: List<Spot> }

pub data Scene {
  layout: Layout,
  lanes: List<Lane>,
  runs: List<Blend>,
  // How far the last of those runs has got.
  motion: Motion,
  next_blend: Blend,
  // The stain's spots in those runs, if the player has seen them.
  tracing: List<Spot>,
  picked: Spot?,
}

pub fn Scene.is_turned(self) -> Bool { @runs.size == runs_on_a_sheet }

// How far the sheet is through its turn, from 0 to 1.
pub fn Scene.turned(self) -> F64 {
  if @is_turned() { @motion.turned } else { 0.0 }
}

pub fn Scene.pose(self, lane: Int) -> Pose { @layout.pose(lane, @turned()) }

// How far one of the sheet's runs has got. Only the last can still be moving.
pub fn Scene.motion_of(self, run: Int) -> Motion {
  if run == @runs.size - 1 { @motion } else { Motion {} }
}

// Each hue keeps to its own side of a lane, so that one never quite hides another. The hues that
// most often meet are the farthest apart.
table lean(hue: Hue) -> F64 {
  :pink   => -0.11
  :blue   => -0.04
  :green  => 0.04
  :yellow => 0.11
}

// How far to the right of its lane's middle a hue is drawn, in centimeters.
pub fn Scene.sidestep(self, hue: Hue) -> F64 {
  lean(hue) * between(@layout.lane_width, 1.3, @turned())
}

// How far above its dab a spot comes to rest, and how far to the left.
pub fn Scene.place_of(self, spot: Spot) -> (F64, F64) {
  second = if @is_turned() { F64(spot.distances[1]) } else { 0.0 }
  (F64(spot.distances[0]), second - @sidestep(spot.hue))
}

// The nearest spot to a point on the canvas, if one is within a fingertip of it.
pub fn Scene.spot_near(self, point: Point) -> Spot? {
  if @runs.is_empty() or not @motion.is_over() { return none }
  var nearest: Spot? = none, least = if @is_turned() { 20.0 } else { 32.0 }
  for i, lane in @lanes {
    for spot in lane.spots {
      (up, left) = @place_of(spot)
      gap = @pose(i).point(up, left).distance_to(point)
      if gap < least { (nearest, least) = (some(spot), gap) }
    }
  }

  nearest
}

// The spot after the one that's picked, for going through them with a key. After the last comes
// none.
pub fn Scene.next_spot(self) -> Spot? {
  if @runs.is_empty() or not @motion.is_over() { return none }
  var spots = List<Spot>()
  for lane in @lanes { spots.append(lane.spots.filter(spot => not spots.has(spot))) }
  current = @picked else return spots.first()
  spots.get((try spots.find(current)) + 1)
}

pub fn lanes_of(sheet: Sheet, wash: Wash) -> List<Lane> {
  // Each lane has the spots of the sample that was dabbed on it.
  claim result.size == sheet.lanes.size
  claim every i, lane in result {
    lane.sample == sheet.lanes[i] and lane.spots == spots_of(lane.sample.dyes(wash), sheet.runs)
  }

  sheet.lanes.map(sample => {
    hues = match sample {
      :stain => List<Hue>()
      :garment(garment) => wash.load.hues_in(garment)
    }

    Lane { sample, hues, spots: spots_of(sample.dyes(wash), sheet.runs) }
  })
}

// The spots that get a ring on this sheet.
pub fn tracing_for(sheet: Sheet, sheets: [Sheet], wash: Wash) -> List<Spot> {
  // They're the stain's, and are shown just when one sheet has had it in all of this one's blends.
  spec is_known = not sheet.is_dry() and any reference in sheets {
    reference.has_run(:stain) and every blend in sheet.runs { reference.runs.has(blend) }
  }

  claim if is_known { result == spots_of(wash.stain, sheet.runs) } else { result.is_empty() }

  if sheet.is_dry() or not can_trace_stain(sheets, sheet.runs) { return [] }
  spots_of(wash.stain, sheet.runs)
}
