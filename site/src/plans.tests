import ./dealer { deal }
import ./game { Game }
import ./garments { Garment }
import ./wash { Cycle }
import ./helpers { handmade_wash }
import ./wash_name { WashName, WashNumber }

// The T-shirt's Flamingine climbs with the stain's Rhubarbin unless there's spirit in the blend.
const stray = Confusion { sample: :garment(:t_shirt), dye: :flamingine }
const stain_run = Sheet { lanes: [:stain], runs: [:vvvv] }
const t_shirt_run = Sheet { lanes: [stray.sample], runs: [:vvvv] }
const spent = Sheet { lanes: [:garment(:scarf)], runs: [:wwww, :wwwv] }

fn ways_from(wash: Wash, sheets: [Sheet], spot: Confusion) -> List<Way> {
  spots = confusions(wash, sheets).filter(other => other == spot)
  ways_to_separate(wash, sheets, empty_plan(wash, sheets) else panic("overpoured"), spots)
}

test "a spot that's on another sheet than the stain takes two turns, in one blend" {
  ways = ways_from(handmade_wash(), [stain_run, t_shirt_run, spent], stray)
  expect ways.map(way => way[0].runs[1]) == [:wwvs, :vvvs, :wwss, :wvss, :vvss, :wsss, :vsss, :ssss]
  expect ways.all(
    way => way == [stain_run.after(way[0].runs[1]), t_shirt_run.after(way[0].runs[1]), spent]
  )
}

test "there's no way if the stain's sheet can't be turned" {
  expect ways_from(handmade_wash(), [stain_run.after(:wwww), t_shirt_run, spent], stray) == []
}

test "a dry sheet is planned afresh, and its one run comes before two turns" {
  dabbed = Sheet { lanes: [:garment(:mitten)] }
  ways = ways_from(handmade_wash(), [stain_run, t_shirt_run, dabbed], stray)
  expect ways[0] == [stain_run, t_shirt_run, Sheet { lanes: [stray.sample, :stain], runs: [:wwvs] }]
}

test "a way keeps to the bottles" {
  wash = deal(WashName(:eco, 1))
  sheets = [Sheet { lanes: [:stain], runs: [:wwww, :wwwv] }, Sheet {}, Sheet {}]
  spot = confusions(wash, sheets).first_where(spot => spot.dye.hue == :pink) else panic("no pink")
  runs = ways_from(wash, sheets, spot).flat_map(way => way[1].runs + way[2].runs)
  expect runs.has(:vvvs) and runs.all(blend => blend.water == 0)
}

// Tries every turn of the sheets from this one on, by the game's own moves.
fn can_turns_settle(wash: Wash, game: Game, index: Int) -> Bool {
  if confusions(wash, game.sheets).is_empty() { return true }
  if index == sheet_count { return false }
  can_turns_settle(wash, game, index + 1) or Blend.all.any(blend => {
    var turned = copy game
    turned.run(index, blend) and can_turns_settle(wash, turned, index + 1)
  })
}

test "once every sheet has been run, a wash can be solved just when some turns would settle it" (
  number: WashNumber,
  dabs: [[Sample; 2]; 3],
  blends: [Blend; 3],
) {
  set_time_limit(120s)
  cycle = each(Cycle.delicates, :cottons, :boil)
  var game = Game(WashName(cycle, number))
  for place, sample in [Sample.stain] + Garment.all.map(Sample.garment) {
    expect game.toggle_dab(place % 3, sample)
  }

  for index, samples in dabs {
    for sample in samples {
      if not game.sheets[index].lanes.has(sample) { expect game.toggle_dab(index, sample) }
    }

    expect game.run(index, blends[index])
  }

  wash = deal(WashName(cycle, number))
  expect can_solve(wash, game.sheets) == can_turns_settle(wash, game, 0)
}

test "an Eco wash can be solved until its solvent is wasted, however much paper is left" {
  wash = deal(WashName(:eco, 6))
  first = Sheet { lanes: [Sample.stain] + Garment.all[..4].map(Sample.garment), runs: [:wwvs] }
  expect can_solve(wash, [first, Sheet {}, Sheet {}])
  expect not can_solve(wash, [first, Sheet { lanes: [:stain], runs: [:ssss] }, Sheet {}])
}
