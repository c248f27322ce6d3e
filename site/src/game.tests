import ./helpers { handmade_wash }

test "a second dab takes a sample off, and the rest close up" {
  var game = Game(WashName(:cottons, 1))
  for sample in [Sample.stain, :garment(:scarf), :garment(:mitten), :garment(:scarf)] {
    expect game.toggle_dab(1, sample)
  }

  expect game.sheets.map(sheet => sheet.lanes.size) == [0, 2, 0]
  expect game.sheets[1].lanes == [:stain, :garment(:mitten)]
}

test "a sheet holds five samples, and none can be changed after a run" {
  var game = Game(WashName(:cottons, 1))
  for garment in Garment.all[..5] { expect game.toggle_dab(0, :garment(garment)) }
  expect not game.toggle_dab(0, :stain)
  expect game.run(0, :wwvs)
  expect not game.toggle_dab(0, :garment(:ankle_sock))
  expect game.first_dry_sheet() == 1
}

test "a garment has one mark at a time" {
  var game = Game(WashName(:cottons, 1))
  game.toggle_mark(:scarf, :suspected)
  expect game.mark_on(:scarf) == :suspected
  game.toggle_mark(:scarf, :cleared)
  expect game.mark_on(:scarf) == :cleared and game.suspects.size() == 0
  game.toggle_mark(:scarf, :cleared)
  expect game.mark_on(:scarf) == :undecided
}

test "an accusation needs the right number of suspects, and ends the game" {
  (accomplice, is_right) = each((Garment.mitten, true), (Garment.scarf, false))
  var game = Game(WashName(:cottons, 1))
  game.toggle_mark(:ankle_sock, :suspected)
  game.accuse()
  expect not game.is_over

  game.toggle_mark(accomplice, :suspected)
  expect not game.is_won(handmade_wash())
  game.accuse()
  expect game.is_over and game.is_won(handmade_wash()) == is_right
  expect not game.toggle_dab(0, :stain)
}

test "a run that the bottles can't pour is refused, though another cycle would allow it" {
  (cycle, is_allowed) = each((Cycle.eco, false), (Cycle.cottons, true))
  var game = Game(WashName(cycle, 1))
  expect game.toggle_dab(0, :stain)
  expect game.run(0, :ssss) == is_allowed
  expect game.sheets[0].is_dry() == not is_allowed
}

// This keeps its own count, by the letters in the blends' names.
test "whatever is tried, the bottles go down by just what's run, and last for three runs" (
  number: WashNumber,
  tries: List<(SheetIndex, Blend)>,
) {
  var game = Game(WashName(:eco, number)), runs = 0
  full = game.bottles() else panic("no bottles")
  var left = [full.water, full.vinegar, full.spirit]
  for index in 0..3 { expect game.toggle_dab(index, :stain) }
  for (index, blend) in tries {
    after = List.filled_by(3, i => left[i] - blend.name.bytes.count(letter => letter == "wvs"[i]))
    is_due = game.sheets[index].can_run(blend) and after.all(measures => measures >= 0)
    expect game.run(index, blend) == is_due
    if is_due { (left, runs) = ([after[0], after[1], after[2]], runs + 1) }
    expect game.bottles() == Bottles { water: left[0], vinegar: left[1], spirit: left[2] }
    expect Blend.all.any(other => can_pour(game.bottles(), other)) == (runs < 3)
  }
}
