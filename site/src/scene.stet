// All that the bench's canvas shows at one moment.
import ./blends { Blend }
import ./dyes { Hue }
import ./evidence { can_trace_stain }
import ./layout { Layout, Pose }
import ./motion { Motion }
import ./sheets { Sample, Sheet, Spot, runs_on_a_sheet, spots_of }
import ./wash { Wash }

pub data Lane { sample: Sample, hues: List<Hue>, spots: List<Spot> }

pub data Scene {
  layout: Layout,
  lanes: List<Lane>,
  runs: List<Blend>,
  // How far the last of those runs has got.
  motion: Motion,
  next_blend: Blend,
  // The stain's spots in those runs, if the player has seen them.
  tracing: List<Spot>,
}

pub fn Scene.is_turned(self) -> Bool { @runs.size == runs_on_a_sheet }

// How far the sheet is through its turn, from 0 to 1.
pub fn Scene.turned(self) -> F64 {
  if @is_turned() { @motion.turned } else { 0.0 }
}

pub fn Scene.pose(self, lane: Int) -> Pose { @layout.pose(lane, @turned()) }

// How far one of the sheet's runs has got. Only the last can still be moving.
pub fn Scene.motion_of(self, run: Int) -> Motion {
  if run == @runs.size - 1 { @motion } else { Motion {} }
}

pub fn lanes_of(sheet: Sheet, wash: Wash) -> List<Lane> {
  sheet.lanes.map(sample => {
    hues = match sample {
      :stain => List<Hue>()
      :garment(garment) => wash.load.hues_in(garment)
    }

    Lane { sample, hues, spots: spots_of(sample.dyes(wash), sheet.runs) }
  })
}

pub fn tracing_for(sheet: Sheet, sheets: [Sheet], wash: Wash) -> List<Spot> {
  if sheet.is_dry() or not can_trace_stain(sheets, sheet.runs) { return [] }
  spots_of(wash.stain, sheet.runs)
}
