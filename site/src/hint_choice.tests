import codec
import json
import sha256
import ./blends { Blend }
import ./dealer { deal }
import ./dyes { Dye }
import ./evidence { Confusion }
import ./garments { Garment, Group }
import ./helpers { handmade_wash }
import ./hint_dabs { usual_dabs }
import ./sheets { Sample, spots_of }
import ./wash { Cycle }
import ./wash_name { WashName, WashNumber, last_wash_number }

const blank_paper = [Sheet {}, Sheet {}, Sheet {}]

fn without_run(sheets: [Sheet], hint: Hint) -> List<Sheet> {
  var others = sheets.list()
  others[hint.index].runs.retain(blend => blend != hint.blend)
  others
}

// Makes each hint's run until there's none, and checks that it helps. If one separates nothing by
// itself, the next one that does has to rely on it.
fn sheets_after_hints(
  wash: Wash,
  start: [Sheet],
  at_hand: SheetIndex = 0,
  hint_for: fn(Wash, [Sheet], SheetIndex) -> Hint? = find_hint,
) -> List<Sheet> {
  var sheets = start.list(), waiting = List<Hint>()
  while hint_for(wash, sheets, at_hand) is some(hint) {
    before = confusions(wash, sheets)
    sheets[hint.index] = hint.sheet.after(hint.blend)
    after = confusions(wash, sheets)
    expect after.all(spot => before.has(spot))
    if after.size == before.size {
      waiting.push(hint)
      continue
    }

    expect waiting.all(earlier => confusions(wash, without_run(sheets, earlier)) == before)
    waiting.clear()
  }

  expect waiting.is_empty()
  sheets
}

// Reads the paper as a player does, by its spots, and without the code that the hints use.
fn looks_innocent(wash: Wash, sheets: [Sheet], garment: Garment) -> Bool {
  var comparisons: List<List<Blend>> = [[]]
  for sheet in sheets {
    if sheet.lanes.has(:stain) and sheet.lanes.has(:garment(garment)) {
      comparisons.push(sheet.runs)
    }
  }

  comparisons.any(runs => {
    spots_of(wash.load.dyes_in(garment), runs).any(spot => not spots_of(wash.stain, runs).has(spot))
  })
}

test "in every wash, following the hints shows up each stray dye, with a sheet to spare" {
  set_time_limit(120s)
  cycle = each(Cycle.all)
  for number in 1..=last_wash_number {
    wash = deal(WashName(cycle, number))
    sheets = sheets_after_hints(wash, blank_paper)
    expect confusions(wash, sheets).is_empty() and sheets[2].is_dry()
    for garment in Garment.all {
      has_stray = wash.load.dyes_in(garment).any(dye => not wash.stain.has(dye))
      expect looks_innocent(wash, sheets, garment) == has_stray
    }
  }
}

// These hints already solve every wash, and the Eco washes were picked to suit them. So a change to
// the hints that alters one has gone further than it should: mend the hints and not the digest.
test "the hints from blank paper are the ones that they have always been" {
  set_time_limit(120s)
  (cycle, digest) = each(
    (Cycle.delicates, "622ed293de732d14"),
    (Cycle.cottons, "575622f08837bbdf"),
    (Cycle.boil, "6a2a3bc9ea636bed"),
    (Cycle.eco, "77198edc1430942f"),
  )

  outcomes = List.filled_by(
    last_wash_number,
    i => sheets_after_hints(deal(WashName(cycle, i + 1)), blank_paper),
  )
  expect codec.hex(sha256.sha256(json.encode(outcomes)))[..16] == digest
}

test "whatever has been dabbed, hints that start before any run leave a sheet to spare" (
  cycle: Cycle,
  number: WashNumber,
  dabs: List<(SheetIndex, Sample)>,
) {
  var game = Game(WashName(cycle, number))
  for (index, sample) in dabs { _ = game.toggle_dab(index, sample) }
  wash = deal(WashName(cycle, number))
  sheets = sheets_after_hints(wash, game.sheets)
  expect confusions(wash, sheets).is_empty() and sheets.any(sheet => sheet.is_dry())
}

// The hints that a player could get next, whichever sheet is at hand and whatever is dabbed. Dabs
// matter only when the garments in doubt don't all fit, and then only by which are on the sheet.
fn possible_hints(wash: Wash, sheets: [Sheet]) -> List<Hint?> {
  hint = find_hint(wash, sheets, 0)
  dry = hint else return [none]
  if not dry.sheet.is_dry() { return [hint, find_hint(wash, sheets, 1)] }

  confused = confusions(wash, sheets)
  in_doubt = Garment.all.filter(garment => confused.any(spot => spot.sample == :garment(garment)))
  var hints = [hint].list()
  for bits in 0..256 {
    group = Group { bits: u8(bits) }
    if group.size() is not 4 | 5 or not group.members().all(garment => in_doubt.has(garment)) {
      continue
    }

    var dabbed = sheets.list()
    dabbed[dry.index] = Sheet { lanes: group.members().map(Sample.garment) }
    hints.push(find_hint(wash, dabbed, dry.index))
  }

  hints
}

// Whether following the hints, in any of those ways, leaves nothing confused and a sheet to spare.
fn hints_solve(wash: Wash, sheets: [Sheet]) -> Bool {
  if confusions(wash, sheets).is_empty() { return sheets.any(sheet => sheet.is_dry()) }
  var tried = List<Hint>()
  for possible in possible_hints(wash, sheets) {
    hint = possible else return false
    if tried.has(hint) { continue }
    tried.push(hint)
    var next = sheets.list()
    next[hint.index] = hint.sheet.after(hint.blend)
    if not hints_solve(wash, next) { return false }
  }

  true
}

test "the hints solve every Eco wash, whichever sheet is at hand and whatever is dabbed" {
  set_time_limit(5m)
  number = each(1..=last_wash_number)
  expect hints_solve(deal(WashName(:eco, number)), blank_paper)
}

test "a hint turns the sheet at hand if that would help" {
  sheet = Sheet { lanes: [:stain, :garment(:t_shirt)], runs: [:vvvv] }
  hint = find_hint(handmade_wash(), [Sheet {}, sheet, Sheet {}], 1) else panic("no hint")
  expect hint.index == 1 and hint.sheet == sheet
  expect Dye.flamingine.distance(hint.blend) != Dye.rhubarbin.distance(hint.blend)
}

test "a hint moves on to dry paper once the sheet at hand has nothing more to give" {
  sheet = Sheet { lanes: [:stain, :garment(:scarf)], runs: [:vvvv] }
  hint = find_hint(handmade_wash(), [sheet, Sheet {}, Sheet {}], 0) else panic("no hint")
  expect hint.index == 1 and hint.sheet.is_dry() and hint.sheet.lanes[0] == :stain
  expect not hint.sheet.lanes.has(:garment(:scarf))
}

test "a hint turns another sheet, if that would help, before it spends the one at hand" {
  turnable = Sheet { lanes: [:stain, :garment(:t_shirt)], runs: [:vvvv] }
  dabbed = Sheet { lanes: [:stain, :garment(:shorts)] }
  expect find_hint(handmade_wash(), [turnable, dabbed, Sheet {}], 1)?.index == 0
}

test "a hint keeps the player's dabs, except to make room for one that's needed" {
  sheet = Sheet { lanes: [:garment(:rugby_sock), :garment(:scarf)] }
  hinted = find_hint(handmade_wash(), [sheet, Sheet {}, Sheet {}], 0)?.sheet else panic("no hint")
  expect hinted.lanes.map(sample => Text(sample.label()))
    == ["Stain", "Scarf", "Shorts", "Bed sock", "Bobble hat"]

  just_mitten = [Confusion { sample: :garment(:mitten), dye: :blushine }]
  expect usual_dabs(sheet.lanes, just_mitten).lanes == [:stain, :garment(:mitten)] + sheet.lanes
}

test "five garments that are in doubt keep their sheet, if the stain can be traced onto it" {
  spent = Sheet { lanes: [:stain], runs: [:wwww, :vvvv] }
  five = Sheet {
    lanes: [Garment.ankle_sock, :t_shirt, :mitten, :shorts, :scarf].map(Sample.garment),
  }

  expect find_hint(handmade_wash(), [spent, spent, five], 2)?.sheet == five
  expect find_hint(handmade_wash(), [Sheet {}, Sheet {}, five], 2)?.sheet.lanes
    == [Sample.stain] + five.lanes[..4]
}

test "there's no hint when the paper is used up" {
  spent = Sheet { lanes: [:stain], runs: [:wwww, :wwws] }
  expect find_hint(handmade_wash(), [spent, spent, spent], 0) is none
}

test "a hint dabs the last dry sheet afresh, if its own dabs would separate nothing" {
  spent = Sheet { lanes: [:stain], runs: [:wwww, :vvvv] }
  last = each(Sheet {}, Sheet { lanes: [:garment(:rugby_sock)] })
  hint = find_hint(handmade_wash(), [spent, last, spent], each(0..3)) else panic("no hint")
  expect hint.index == 1

  // Three garments have two confused spots each. Of those with one, the first on the line is taken.
  expect hint.sheet.lanes.map(sample => Text(sample.label()))
    == ["Stain", "Shorts", "Bed sock", "Bobble hat", "Ankle sock"]
}

// The stain is run alone, and then every garment, which leaves no dry paper.
fn three_sheets(blend: Blend) -> List<Sheet> {
  garments = Garment.all.map(Sample.garment)
  [
    Sheet { lanes: [:stain], runs: [blend] },
    Sheet { lanes: garments[..5], runs: [blend] },
    Sheet { lanes: garments[5..], runs: [blend] },
  ]
}

test "with the stain on a sheet of its own, each hint helps, and they go on while two turns would" (
  number: WashNumber,
  blend: Blend,
  at_hand: SheetIndex,
) {
  // An Eco wash would have no solvent left by then.
  wash = deal(WashName(each(Cycle.delicates, :cottons, :boil), number))
  sheets = sheets_after_hints(wash, three_sheets(blend), at_hand: at_hand)
  for next in Blend.all {
    turned = sheets.map(sheet => if sheet.can_run(next) { sheet.after(next) } else { sheet })
    expect confusions(wash, turned) == confusions(wash, sheets)
  }
}

// After these runs of a player's own, greedy hints often leave spots confused that the paper could
// have separated. `missed` is how many such washes there are, by a count that was made apart from
// this code, so rescuing fewer means that the look-ahead has overlooked a way to finish.
test "the hints finish each wash that greedy ones miss, and are the same wherever those finish" {
  set_time_limit(5m)
  first_five = Sheet { lanes: [Sample.stain] + Garment.all[..4].map(Sample.garment), runs: [:wwvs] }
  (cycles, start, missed): (List<Cycle>, List<Sheet>, Int) = each(
    ([:delicates, :cottons, :boil], three_sheets(:wwvs), 2093),
    ([:eco], [first_five, Sheet {}, Sheet {}], 291),
  )

  var rescued = 0
  for cycle in cycles {
    for number in 1..=last_wash_number {
      wash = deal(WashName(cycle, number))
      greedy = sheets_after_hints(wash, start, hint_for: greedy_hint)
      outcome = sheets_after_hints(wash, start)
      if confusions(wash, greedy).is_empty() {
        expect outcome == greedy
      } else if confusions(wash, outcome).is_empty() {
        rescued += 1
      }
    }
  }

  expect rescued == missed
}

// Outside the Eco wash, two dry sheets are always enough, since they can both have the key's
// blends.
test "after any one sheet, the hints finish, whatever is dabbed and at hand before each of them" (
  number: WashNumber,
  first: Sheet,
  meddling: [([Sample; 5], SheetIndex); 6],
) {
  wash = deal(WashName(each(Cycle.delicates, :cottons, :boil), number))
  var sheets: List<Sheet> = [first, Sheet {}, Sheet {}]
  for (dabs, at_hand) in meddling {
    if sheets[at_hand].is_dry() { sheets[at_hand] = Sheet { lanes: dabs.list() } }
    if find_hint(wash, sheets, at_hand) is some(hint) { sheets = hint.made_on(sheets) }
  }

  expect confusions(wash, sheets).is_empty()
}

test "a hint leaves the stain off the last sheet, if five garments need its lanes" {
  wash = deal(WashName(:delicates, 814))
  sheets = [
    Sheet {},
    Sheet { lanes: [:garment(:shorts)], runs: [:wwvs] },
    Sheet { lanes: [:stain], runs: [:vvss] },
  ]

  outcome = sheets_after_hints(wash, sheets)
  expect confusions(wash, outcome).is_empty()
  expect outcome[0].lanes.size == 5 and not outcome[0].lanes.has(:stain)
}

// A player's own sheets, any of which may be blank, dry, run or turned.
test "hints help from any sheets, until nothing is confused or the paper or solvent can't help" (
  cycle: Cycle,
  number: WashNumber,
  chosen: [Sheet; 3],
  at_hand: SheetIndex,
) {
  wash = deal(WashName(cycle, number))
  sheets = sheets_after_hints(wash, chosen, at_hand: at_hand)
  expect confusions(wash, sheets).is_empty()
    or not sheets.any(sheet => sheet.is_dry())
    or cycle == :eco and not can_dry_paper_help(wash, sheets)
}

// The blends for which an Eco wash has enough left, going by the letters in their names.
fn pourable(wash: Wash, sheets: [Sheet]) -> List<Blend> {
  full = wash.bottles else panic("no bottles")
  poured = sheets.flat_map(sheet => sheet.runs).map(blend => blend.name).join("")
  Blend.all.filter(blend => {
    letters = poured + blend.name
    letters.bytes.count(letter => letter == 'w') <= full.water
      and letters.bytes.count(letter => letter == 'v') <= full.vinegar
      and letters.bytes.count(letter => letter == 's') <= full.spirit
  })
}

// How many confused spots this run would tell apart, whatever is in the bottles.
fn count_separated(wash: Wash, sheets: [Sheet], sheet: Sheet, blend: Blend) -> Int {
  if not sheet.can_run(blend) { return 0 }
  afterward = sheets + [sheet.after(blend)]
  confusions(wash, sheets).count(spot => is_told_apart(wash, afterward, spot.sample, spot.dye))
}

fn can_dry_paper_help(wash: Wash, sheets: [Sheet]) -> Bool {
  pourable(wash, sheets).any(blend => Garment.all.any(garment => {
    count_separated(wash, sheets, Sheet { lanes: [:stain, :garment(garment)] }, blend) > 0
  }))
}

test "in an Eco wash, the greedy hint is the best run that can be poured, if any would help" (
  number: WashNumber,
  dabs: [(SheetIndex, Sample); 12],
  runs: [(SheetIndex, Blend); 3],
  at_hand: SheetIndex,
) {
  var game = Game(WashName(:eco, number))
  for (index, sample) in dabs { _ = game.toggle_dab(index, sample) }
  wash = deal(WashName(:eco, number))
  for (index, tried) in runs {
    _ = game.run(index, tried)
    (sheets, blends) = (game.sheets, pourable(wash, game.sheets))
    if greedy_hint(wash, sheets, at_hand) is some(hint) {
      most = count_separated(wash, sheets, hint.sheet, hint.blend)
      expect blends.has(hint.blend) and most > 0
      expect blends.all(blend => count_separated(wash, sheets, hint.sheet, blend) <= most)
    } else {
      expect not can_dry_paper_help(wash, sheets)
      expect sheets.all(
        sheet => blends.all(blend => count_separated(wash, sheets, sheet, blend) == 0)
      )
    }
  }
}

// These two runs leave just water, which parts no pinks.
fn with_just_water(number: WashNumber, first: [Garment], second: [Garment]) -> List<Sheet> {
  run = Sheet { lanes: [Sample.stain] + first.map(Sample.garment), runs: [:vvvv, :vsss] }
  sheets: List<Sheet> = [run, Sheet { lanes: second.map(Sample.garment) }, Sheet {}]
  expect pourable(deal(WashName(:eco, number)), sheets) == [:wwww]
  sheets
}

test "a hint makes room for the garments that can still be helped, if those on the sheet can't" {
  sheets = with_just_water(1, [], [:t_shirt, :shorts, :scarf, :bed_sock])
  hint = find_hint(deal(WashName(:eco, 1)), sheets, 1) else panic("no hint")
  expect hint.index == 1 and hint.blend == :wwww
  expect hint.sheet.lanes.map(sample => Text(sample.label()))
    == ["Stain", "Ankle sock", "Mitten", "Bobble hat", "T-shirt"]
}

test "there's no hint if the solvent that's left would part nothing, though there's dry paper" {
  (wash, sheets) = (deal(WashName(:eco, 97)), with_just_water(97, Garment.all[4..], []))
  confused = confusions(wash, sheets)
  expect confused.size == 4 and confused.all(spot => spot.dye.hue == :pink)
  expect find_hint(wash, sheets, each(0..3)) is none
}
