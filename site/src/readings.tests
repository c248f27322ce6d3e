import ./helpers { handmade_wash }

fn crossed(garment: Garment, runs: List<Blend>, others: [Sheet]) -> List<Text> {
  sheet = Sheet { lanes: [:garment(garment)], runs }
  readings = readings_of(:garment(garment), sheet, others + [sheet], handmade_wash())
  readings.filter(reading => reading.is_stray).map(reading => reading.spot.describe())
}

test "a hue that the stain lacks is marked once the stain has been run, in any blend" {
  expect crossed(:rugby_sock, [:wwww], []) == []
  expect crossed(:rugby_sock, [:wwww], [Sheet { lanes: [:stain] }]) == []
  expect crossed(:rugby_sock, [:wwww], [Sheet { lanes: [:stain], runs: [:ssss] }])
    == ["green at 5 cm"]
}

test "a turned sheet is compared with the stain in either of its blends, or in both" {
  in_water = Sheet { lanes: [:stain], runs: [:vvvv, :wwww] }
  expect crossed(:shorts, [:wwww, :ssss], [in_water]) == ["yellow at 9 cm, then 5 cm"]
  expect crossed(:shorts, [:ssss, :wwww], [in_water]) == ["yellow at 5 cm, then 9 cm"]

  // Flamingine passes for one of the stain's pinks in vinegar, and for the other in spirit.
  apart = [Blend.vvvv, :ssss].map(blend => Sheet { lanes: [:stain], runs: [blend] })
  expect crossed(:t_shirt, [:vvvv, :ssss], apart) == []
  expect crossed(:t_shirt, [:vvvv, :ssss], [Sheet { lanes: [:stain], runs: [:ssss, :vvvv] }])
    == ["pink at 8 cm, then 4 cm"]
}
