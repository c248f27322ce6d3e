// All that the bench's canvas shows at one moment.
import ./blends { Blend }
import ./dyes { Hue }
import ./layout { Layout }
import ./motion { Motion }
import ./sheets { Sample, Sheet, Spot, spots_of }
import ./wash { Wash }

pub data Lane { sample: Sample, hues: List<Hue>, spots: List<Spot> }

pub data Scene {
  layout: Layout,
  lanes: List<Lane>,
  runs: List<Blend>,
  // How far the last of those runs has got.
  motion: Motion,
  next_blend: Blend,
}

pub fn lanes_of(sheet: Sheet, wash: Wash) -> List<Lane> {
  sheet.lanes.map(sample => {
    hues = match sample {
      :stain => List<Hue>()
      :garment(garment) => wash.load.hues_in(garment)
    }

    Lane { sample, hues, spots: spots_of(sample.dyes(wash), sheet.runs) }
  })
}
