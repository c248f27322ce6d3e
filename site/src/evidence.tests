import ./helpers { handmade_wash }

test "the stain can be traced in the blends of a sheet that it's on, in either order" {
  sheets = [
    Sheet { lanes: [:stain], runs: [:wwww, :vvvv] },
    Sheet { lanes: [:stain], runs: [:ssss] },
    Sheet { lanes: [:garment(:scarf)], runs: [:wwvs] },
  ]

  expect can_trace_stain(sheets, [:vvvv]) and can_trace_stain(sheets, [:vvvv, :wwww])
  expect not can_trace_stain(sheets, [:wwvs])

  // Nothing says which spot on one sheet is which on another.
  expect not can_trace_stain(sheets, [:wwww, :ssss])
}

fn confused_in(sample: Sample, sheets: [Sheet]) -> List<Dye> {
  confusions(handmade_wash(), sheets).filter(spot => spot.sample == sample).map(spot => spot.dye)
}

test "a hue that the stain lacks clears a garment without a run" {
  expect Garment.all.filter(garment => is_cleared(handmade_wash(), [], garment)) == [:rugby_sock]
  expect confused_in(:garment(:rugby_sock), []) == []
}

test "a lookalike stays confused until a blend parts it from the stain's dye" {
  lanes: List<Sample> = [:stain, :garment(:t_shirt)]
  together = Sheet { lanes, runs: [:vvvv] }
  expect confused_in(:garment(:t_shirt), [together]) == [:flamingine]
  expect not is_cleared(handmade_wash(), [together], :t_shirt)

  // In spirit it leaves Rhubarbin and joins Blushine, so only the turned sheet shows it alone.
  expect not is_cleared(handmade_wash(), [together, Sheet { lanes, runs: [:ssss] }], :t_shirt)
  expect is_cleared(handmade_wash(), [Sheet { lanes, runs: [:vvvv, :ssss] }], :t_shirt)
}

test "two of the stain's dyes under one spot are confused" {
  expect confused_in(:stain, [Sheet { lanes: [:stain], runs: [:wwww] }]) == [:blushine, :rhubarbin]
  expect confused_in(:stain, [Sheet { lanes: [:stain], runs: [:vvvv] }]) == []
}

test "two sheets are compared only in a blend that both have had" {
  shorts = Sheet { lanes: [:garment(:shorts)], runs: [:wwww] }
  expect is_cleared(handmade_wash(), [shorts, Sheet { lanes: [:stain], runs: [:wwww] }], :shorts)
  expect not is_cleared(
    handmade_wash(),
    [shorts, Sheet { lanes: [:stain], runs: [:ssss] }],
    :shorts,
  )
  expect not is_cleared(handmade_wash(), [shorts], :shorts)
}

test "two turned sheets are compared in both blends at once, whichever came first" {
  shirt = Sheet { lanes: [:garment(:t_shirt)], runs: [:vvvv, :ssss] }
  for runs in [[Blend.vvvv, :ssss], [Blend.ssss, :vvvv]] {
    expect is_cleared(handmade_wash(), [shirt, Sheet { lanes: [:stain], runs }], :t_shirt)
  }

  // Neither blend is enough by itself.
  apart = [Blend.vvvv, :ssss].map(blend => Sheet { lanes: [:stain], runs: [blend] })
  expect not is_cleared(handmade_wash(), apart + [shirt], :t_shirt)
}

// A hint counts these, so one that was listed twice would sway it.
test "on blank paper, each dye that has a lookalike in the stain is confused, and listed once" {
  expect confusions(handmade_wash(), []).map(spot => "{spot.sample.label()} {spot.dye.name}") == [
    "Stain blushine", "Stain rhubarbin", "Ankle sock rhubarbin", "T-shirt flamingine",
    "Mitten blushine", "Shorts blushine", "Shorts canarine", "Scarf rhubarbin", "Bed sock prawnol",
    "Bed sock duskol", "Bobble hat blushine", "Bobble hat mackerelin",
  ]
}
