test "a dye travels the average of its solvents' pulls, rounded down" {
  expect Dye.rhubarbin.distance(:wwww) == 2
  expect Dye.rhubarbin.distance(:vvvv) == 8
  expect Dye.rhubarbin.distance(:wvvs) == 5
  expect Dye.denimite.distance(:wwwv) == 7
}

test "every dye leaves the start line, and none passes the solvent" {
  expect Dye.mossine.distance(:ssss) == 1
  expect Dye.custardine.distance(:vvvv) == 10
}

test "dyes that travel together in one blend may part in another" {
  expect look_alike(:rhubarbin, :flamingine, [:vvvv])
  expect not look_alike(:rhubarbin, :flamingine, [:ssss])
  expect not look_alike(:rhubarbin, :flamingine, [:vvvv, :ssss])
}

test "dyes of different hues never look alike, even side by side" {
  expect Dye.blushine.distance(:wwws) == Dye.sproutin.distance(:wwws)
  expect not look_alike(:blushine, :sproutin, [:wwws])
}

test "a blend parts some dyes only if no two of them climb together" {
  expect parting_blends([:blushine, :prawnol, :rhubarbin, :flamingine]) == [:vvvs]
  expect parting_blends([:puddline, :mackerelin])
    == [:wwws, :wwvs, :wwss, :wvss, :vvss, :wsss, :vsss, :ssss]
  expect parting_blends([:duskol]) == [] and parting_blends([]) == []
}

// If two blends did part everything, every wash could be played in the same way.
test "no two blends part all of the dyes" {
  blends = [each(Blend.all), each(Blend.all)]
  expect Dye.all.any(one => Dye.all.any(other => one != other and look_alike(one, other, blends)))
}

// A saved sheet keeps only its blends, so a change here would move the spots on it.
test "no dye's distances have changed" {
  expect Dye.all.map(dye => {
    "{dye.hue.name} {dye.name}: {Blend.all.map(blend => "{dye.distance(blend)}").join(" ")}"
  })
    == [
      "pink blushine: 2 2 2 2 3 2 2 3 3 3 3 3 3 3 4",
      "pink prawnol: 2 3 4 5 6 2 3 4 5 3 4 5 3 4 4",
      "pink rhubarbin: 2 3 5 6 8 2 3 5 6 2 3 5 2 3 2",
      "pink flamingine: 2 3 5 6 8 2 4 5 7 3 4 6 3 5 4",
      "blue puddline: 10 9 8 7 7 9 8 8 7 9 8 7 8 7 8",
      "blue duskol: 6 6 7 7 8 7 8 8 9 9 9 10 10 10 10",
      "blue denimite: 8 7 7 6 6 8 8 7 7 9 8 8 9 9 10",
      "blue mackerelin: 10 9 8 7 7 10 9 8 7 10 9 8 10 9 10",
      "yellow custardine: 10 10 10 10 10 9 9 9 9 7 7 7 5 5 3",
      "yellow waspol: 7 8 9 10 10 6 7 8 9 6 7 8 6 7 6",
      "yellow yolkite: 8 8 9 10 10 6 7 8 9 5 6 7 4 5 3",
      "yellow canarine: 9 9 9 9 10 8 8 8 8 7 7 7 6 6 5",
      "green gherkinol: 6 4 3 1 1 5 3 2 1 4 2 1 3 1 2",
      "green mossine: 5 4 3 2 2 3 3 2 1 2 1 1 1 1 1",
      "green frogite: 4 4 4 4 4 3 3 3 3 2 2 2 1 1 1",
      "green sproutin: 3 2 1 1 1 2 1 1 1 2 1 1 1 1 1",
    ]
}
