import ./dealer { deal }
import ./evidence { confusions }
import ./helpers { handmade_wash }

// The T-shirt's Flamingine climbs with the stain's Rhubarbin unless there's spirit in the blend.
const stray = Confusion { sample: :garment(:t_shirt), dye: :flamingine }
const stain_run = Sheet { lanes: [:stain], runs: [:vvvv] }
const t_shirt_run = Sheet { lanes: [stray.sample], runs: [:vvvv] }
const spent = Sheet { lanes: [:garment(:scarf)], runs: [:wwww, :wwwv] }

fn ways_from(wash: Wash, sheets: [Sheet], spot: Confusion) -> List<List<Sheet>> {
  spots = confusions(wash, sheets).filter(other => other == spot)
  ways_to_separate(wash, sheets, empty_plan(wash, sheets) else panic("overpoured"), spots)
}

test "a spot that's on another sheet than the stain takes two turns, in one blend" {
  ways = ways_from(handmade_wash(), [stain_run, t_shirt_run, spent], stray)
  expect ways.map(way => way[0].runs[1]) == [:wwvs, :vvvs, :wwss, :wvss, :vvss, :wsss, :vsss, :ssss]
  expect ways.all(
    way => way == [stain_run.after(way[0].runs[1]), t_shirt_run.after(way[0].runs[1]), spent]
  )
}

test "there's no way if the stain's sheet can't be turned" {
  expect ways_from(handmade_wash(), [stain_run.after(:wwww), t_shirt_run, spent], stray) == []
}

test "a dry sheet is planned afresh, and its one run comes before two turns" {
  dabbed = Sheet { lanes: [:garment(:mitten)] }
  ways = ways_from(handmade_wash(), [stain_run, t_shirt_run, dabbed], stray)
  expect ways[0] == [stain_run, t_shirt_run, Sheet { lanes: [stray.sample, :stain], runs: [:wwvs] }]
}

test "a way keeps to the bottles" {
  wash = deal(:eco, 1)
  sheets = [Sheet { lanes: [:stain], runs: [:wwww, :wwwv] }, Sheet {}, Sheet {}]
  spot = confusions(wash, sheets).first_where(spot => spot.dye.hue == :pink) else panic("no pink")
  runs = ways_from(wash, sheets, spot).flat_map(way => way[1].runs + way[2].runs)
  expect runs.has(:vvvs) and runs.all(blend => blend.water == 0)
}
