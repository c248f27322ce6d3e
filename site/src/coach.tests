import ./helpers { handmade_wash }

const no_bottles: Bottles? = none
const with_stain = Sheet { lanes: [:stain], runs: [:wwww] }
const turned = Sheet { lanes: [:stain], runs: [:wwww, :ssss] }

test "the coach warns of a run that would have nothing to be compared with" {
  dabbed = Sheet { lanes: [:garment(:scarf)] }
  expect advise([with_stain, dabbed], dabbed, :wwww, no_bottles).starts_with("Choose a blend")
  expect advise([with_stain, dabbed], dabbed, :ssss, no_bottles)
    .starts_with("The stain hasn't been run")

  alone = Sheet { ..dabbed, runs: [:ssss] }
  expect advise([with_stain, alone], alone, :ssss, no_bottles).starts_with("There are no rings")
}

test "the coach points to whatever paper is left" {
  expect advise([with_stain], with_stain, :wwww, no_bottles).ends_with("turn the sheet.")
  expect advise([turned, Sheet {}], turned, :wwww, no_bottles).ends_with("start the next sheet.")
  expect advise([turned, with_stain], turned, :wwww, no_bottles).ends_with("can still be turned.")
  expect advise([turned, turned], turned, :wwww, no_bottles).ends_with("time to accuse.")
}

// Water parts Duskol from Puddline and Canarine from Waspol, but none of the pinks.
test "a hint names each hue that it will separate, and no other" {
  sheet = Sheet { lanes: [:stain, :garment(:shorts), :garment(:bed_sock)] }
  expect explain_hint(handmade_wash(), [sheet], Hint { index: 0, sheet, blend: :wwww })
    == "Run this sheet in pure water. That will separate blue and yellow spots that are still confused."
}

test "a hint that separates nothing by itself says that another run must follow" {
  sheet = Sheet { lanes: [:garment(:t_shirt)], runs: [:wwww] }
  expect explain_hint(handmade_wash(), [with_stain, sheet], Hint { index: 1, sheet, blend: :ssss })
    == "Turn this sheet in pure spirit. That won't be enough by itself, so another run must follow."
}

test "once nothing can be poured, the coach suggests no dab, run or turn on any sheet" {
  (sheet, opening) = each(
    (Sheet {}, "The stain holds exactly the dyes of whatever ran."),
    (Sheet { lanes: [:garment(:scarf)] }, "The stain holds exactly the dyes of whatever ran."),
    (
      with_stain,
      "The rings trace the stain. A garment is clean if it has a spot with no ring of that color.",
    ),
    (
      Sheet { lanes: [:garment(:scarf)], runs: [:vvvv, :wwww] },
      "There are no rings, since no sheet has had the stain run in this way.",
    ),
  )

  sheets = [with_stain, sheet, Sheet {}]
  expect advise(sheets, sheet, :ssss, Bottles { water: 3, vinegar: 0, spirit: 0 })
    == "{opening} There's too little solvent for another run, so it's time to accuse."
  expect advise(sheets, sheet, :ssss, Bottles { water: 2, vinegar: 1, spirit: 1 })
    == advise(sheets, sheet, :ssss, no_bottles)
}
