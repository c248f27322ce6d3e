import ./wash { Cycle }

fn figures(bottles: Bottles?) -> Text {
  bottles.map(it => "{it.water}-{it.vinegar}-{it.spirit}") else "none"
}

test "the six fillings come round in turn, and only an Eco wash has any" {
  fillings = ["7-5-3", "7-3-5", "5-7-3", "5-3-7", "3-7-5", "3-5-7"]
  for number in 1..=999 {
    expect figures(full_bottles(WashName(:eco, number))) == fillings[(number - 1) % 6]
    expect [Cycle.delicates, :cottons, :boil].all(
      cycle => full_bottles(WashName(cycle, number)) is none
    )
  }
}

test "each run and each turn pours its blend, however many dabs it has" {
  sheets = [
    Sheet { lanes: [:stain, :garment(:scarf)], runs: [:wwvs, :vvvs] },
    Sheet { lanes: [:stain] },
    Sheet { lanes: [:garment(:mitten)], runs: [:wwww] },
  ]

  expect figures(bottles_left(full_bottles(WashName(:eco, 1)), sheets[..2])) == "5-1-1"
  expect figures(bottles_left(full_bottles(WashName(:eco, 1)), sheets)) == "1-1-1"
  expect figures(bottles_left(none, sheets)) == "none"
}

test "a blend can take the last measure in a bottle, but no more" {
  left = Bottles { water: 5, vinegar: 1, spirit: 1 }
  expect Blend.all.filter(blend => can_pour(left, blend)) == [:wwww, :wwwv, :wwws, :wwvs]
  expect Blend.all.all(blend => can_pour(none, blend))
}
