// All that the bench's canvas shows at one moment.
import ./dyes { Hue }
import ./layout { Layout }
import ./sheets { Sample, Sheet, Spot, spots_of }
import ./wash { Wash }

pub data Lane { sample: Sample, hues: List<Hue>, spots: List<Spot> }

pub data Scene { layout: Layout, lanes: List<Lane> }

pub fn lanes_of(sheet: Sheet, wash: Wash) -> List<Lane> {
  sheet.lanes.map(sample => {
    hues = match sample {
      :stain => List<Hue>()
      :garment(garment) => wash.load.hues_in(garment)
    }

    Lane { sample, hues, spots: spots_of(sample.dyes(wash), sheet.runs) }
  })
}
