test "a dye travels the average of its solvents' pulls, rounded down" {
  expect Dye.rhubarbin.distance(:wwww) == 2
  expect Dye.rhubarbin.distance(:vvvv) == 8
  expect Dye.rhubarbin.distance(:wvvs) == 5
  expect Dye.denimite.distance(:wwwv) == 7
}

test "every dye leaves the start line, and none passes the solvent" {
  expect Dye.mossine.distance(:ssss) == 1
  expect Dye.custardine.distance(:vvvv) == 10
}

test "dyes that travel together in one blend may part in another" {
  expect look_alike(:rhubarbin, :flamingine, [:vvvv])
  expect not look_alike(:rhubarbin, :flamingine, [:ssss])
  expect not look_alike(:rhubarbin, :flamingine, [:vvvv, :ssss])
}

test "dyes of different hues never look alike, even side by side" {
  expect Dye.blushine.distance(:wwws) == Dye.sproutin.distance(:wwws)
  expect not look_alike(:blushine, :sproutin, [:wwws])
}

// If two blends did part everything, every wash could be played in the same way.
test "no two blends part all of the dyes" {
  blends = [each(Blend.all), each(Blend.all)]
  expect Dye.all.any(one => Dye.all.any(other => one != other and look_alike(one, other, blends)))
}
