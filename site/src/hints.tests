import ./dealer { deal, last_wash_number }
import ./dyes { Dye }
import ./helpers { handmade_wash }
import ./sheets { spots_of }
import ./wash { Cycle }

fn follow_hints(wash: Wash) -> List<Sheet> {
  var sheets = List.filled(sheet_count, Sheet {})
  while find_hint(wash, sheets, 0) is some(hint) {
    sheets[hint.index] = Sheet { ..hint.sheet, runs: hint.sheet.runs + [hint.blend] }
  }

  sheets
}

// Reads the paper as a player does, by its spots, and without the code that the hints use.
fn looks_innocent(wash: Wash, sheets: [Sheet], garment: Garment) -> Bool {
  var comparisons: List<List<Blend>> = [[]]
  for sheet in sheets {
    if sheet.lanes.has(:stain) and sheet.lanes.has(:garment(garment)) {
      comparisons.push(sheet.runs)
    }
  }

  comparisons.any(runs => {
    spots_of(wash.load.dyes_in(garment), runs).any(spot => not spots_of(wash.stain, runs).has(spot))
  })
}

test "in every wash, following the hints shows up each stray dye, with a sheet to spare" {
  set_time_limit(120s)
  cycle = each(Cycle.all)
  for number in 1..=last_wash_number {
    wash = deal(cycle, number)
    sheets = follow_hints(wash)
    expect confusions(wash, sheets).is_empty() and sheets[2].is_dry()
    for garment in Garment.all {
      has_stray = wash.load.dyes_in(garment).any(dye => not wash.stain.has(dye))
      expect looks_innocent(wash, sheets, garment) == has_stray
    }
  }
}

test "a hint turns the sheet at hand if that would help" {
  sheet = Sheet { lanes: [:stain, :garment(:t_shirt)], runs: [:vvvv] }
  hint = find_hint(handmade_wash(), [Sheet {}, sheet, Sheet {}], 1) else panic("no hint")
  expect hint.index == 1 and hint.sheet == sheet
  expect Dye.flamingine.distance(hint.blend) != Dye.rhubarbin.distance(hint.blend)
}

test "a hint moves on to dry paper once the sheet at hand has nothing more to give" {
  sheet = Sheet { lanes: [:stain, :garment(:scarf)], runs: [:vvvv] }
  hint = find_hint(handmade_wash(), [sheet, Sheet {}, Sheet {}], 0) else panic("no hint")
  expect hint.index == 1 and hint.sheet.is_dry() and hint.sheet.lanes[0] == :stain
  expect not hint.sheet.lanes.has(:garment(:scarf))
}

test "there's no hint when the paper is used up" {
  spent = Sheet { lanes: [:stain], runs: [:wwww, :wwws] }
  expect find_hint(handmade_wash(), [spent, spent, spent], 0) is none
}
