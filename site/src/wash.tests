import ./helpers { handmade_load, handmade_wash }

test "the stain has the dyes of the guilty garments, once each" {
  expect handmade_wash().stain == [:blushine, :rhubarbin, :puddline, :waspol]
}

test "a wash is refused if the wrong number of garments ran" {
  expect Wash.of(:cottons, handmade_load(), Group.of([:mitten])) is none
  expect Wash.of(:delicates, handmade_load(), Group.of([:mitten])) is not none
  expect Wash.of(:delicates, handmade_load(), Group {}) is none
}

test "a wash is refused if another allowed group has the same dyes" {
  // A boil wash allows three garments, so the scarf could have run as well.
  expect Wash.of(:boil, handmade_load(), Group.of([:ankle_sock, :mitten])) is none

  var load = handmade_load()
  load.dyes[7] = [:puddline, :blushine]
  expect Wash.of(:cottons, load, Group.of([:ankle_sock, :mitten])) is none
}

test "a wash is refused if no two blends can crack it" {
  var load = Load { dyes: List.filled(8, List<Dye>()) }
  load.dyes[0] = Dye.all.list()
  expect Wash.of(:delicates, load, Group.of([:ankle_sock])) is none
}

// In 3 vinegar + 1 spirit, no other pair has the stain's pinks, its blue and its yellow.
test "an Eco wash is refused if one blend would settle it" {
  var load = handmade_load()
  load.dyes[4] = [:blushine, :mossine]
  load.dyes[7] = [:blushine, :duskol]
  guilty = Group.of([:ankle_sock, :mitten])
  expect Wash.of(:cottons, load, guilty) is not none
  expect Wash.of(:eco, load, guilty, Bottles { water: 7, vinegar: 5, spirit: 3 }) is none
}
