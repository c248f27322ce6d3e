const with_stain = Sheet { lanes: [:stain], runs: [:wwww] }
const turned = Sheet { lanes: [:stain], runs: [:wwww, :ssss] }

test "the coach warns of a run that would have nothing to be compared with" {
  dabbed = Sheet { lanes: [:garment(:scarf)] }
  expect advise([with_stain, dabbed], dabbed, :wwww).starts_with("Choose a blend")
  expect advise([with_stain, dabbed], dabbed, :ssss).starts_with("The stain hasn't been run")

  alone = Sheet { ..dabbed, runs: [:ssss] }
  expect advise([with_stain, alone], alone, :ssss).starts_with("There are no rings")
}

test "the coach points to whatever paper is left" {
  expect advise([with_stain], with_stain, :wwww).ends_with("turn the sheet.")
  expect advise([turned, Sheet {}], turned, :wwww).ends_with("start the next sheet.")
  expect advise([turned, with_stain], turned, :wwww).ends_with("can still be turned.")
  expect advise([turned, turned], turned, :wwww).ends_with("time to accuse.")
}
