import ./helpers { handmade_wash }

fn seen(sample: Sample, runs: [Blend]) -> List<Text> {
  spots_of(sample.dyes(handmade_wash()), runs).map(spot => spot.describe())
}

test "two dyes that travel together make one spot" {
  expect seen(:stain, [:wwww]) == ["pink at 2 cm", "blue at 10 cm", "yellow at 7 cm"]
}

test "they part when the paper is turned and run again" {
  expect seen(:stain, [:wwww, :vvvv]) == [
    "pink at 2 cm, then 3 cm",
    "pink at 2 cm, then 8 cm",
    "blue at 10 cm, then 7 cm",
    "yellow at 7 cm, then 10 cm",
  ]
}

test "a garment shows only its own dyes" {
  expect seen(:garment(:rugby_sock), [:ssss]) == ["pink at 2 cm", "green at 1 cm"]
}

test "a sheet needs a dab, and takes two different blends at most" {
  expect not Sheet {}.can_run(:wwww)
  expect Sheet { lanes: [:stain] }.can_run(:wwww)
  expect Sheet { lanes: [:stain], runs: [:wwww] }.can_run(:ssss)
  expect not Sheet { lanes: [:stain], runs: [:wwww] }.can_run(:wwww)
  expect not Sheet { lanes: [:stain], runs: [:wwww, :ssss] }.can_run(:vvvv)
}
