import ./helpers { handmade_wash }

test "a second dab takes a sample off, and the rest close up" {
  var game = Game(:cottons, 1)
  for sample in [Sample.stain, :garment(:scarf), :garment(:mitten), :garment(:scarf)] {
    expect game.toggle_dab(1, sample)
  }

  expect game.sheets.map(sheet => sheet.lanes.size) == [0, 2, 0]
  expect game.sheets[1].lanes == [:stain, :garment(:mitten)]
}

test "a sheet holds five samples, and none can be changed after a run" {
  var game = Game(:cottons, 1)
  for garment in Garment.all[..5] { expect game.toggle_dab(0, :garment(garment)) }
  expect not game.toggle_dab(0, :stain)
  expect game.run(0, :wwvs)
  expect not game.toggle_dab(0, :garment(:ankle_sock))
  expect game.first_dry_sheet() == 1
}

test "a garment has one mark at a time" {
  var game = Game(:cottons, 1)
  game.toggle_mark(:scarf, :suspected)
  expect game.mark_on(:scarf) == :suspected
  game.toggle_mark(:scarf, :cleared)
  expect game.mark_on(:scarf) == :cleared and game.suspects.size() == 0
  game.toggle_mark(:scarf, :cleared)
  expect game.mark_on(:scarf) == :undecided
}

test "an accusation needs the right number of suspects, and ends the game" {
  (accomplice, is_right) = each((Garment.mitten, true), (Garment.scarf, false))
  var game = Game(:cottons, 1)
  game.toggle_mark(:ankle_sock, :suspected)
  game.accuse()
  expect not game.is_over

  game.toggle_mark(accomplice, :suspected)
  expect not game.is_won(handmade_wash())
  game.accuse()
  expect game.is_over and game.is_won(handmade_wash()) == is_right
  expect not game.toggle_dab(0, :stain)
}
