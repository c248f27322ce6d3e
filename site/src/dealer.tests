import codec
import sha256
import ./blends { Blend }
import ./game { Game }
import ./verdict { proof_sheet }
import ./wash_name { WashNumber }

// The combined list of some garments' dyes, worked out without Group or Load's methods.
fn combined(wash: Wash, places: [Int]) -> List<Text> {
  var names = List<Text>()
  for place in places {
    for dye in wash.load.dyes[place] {
      if not names.has(dye.name) { names.push(dye.name) }
    }
  }

  names.sorted()
}

fn groups_of_up_to_three() -> List<List<Int>> {
  var groups = List<List<Int>>()
  for a in 0..8 {
    groups.push([a])
    for b in a + 1..8 {
      groups.push([a, b])
      for c in b + 1..8 { groups.push([a, b, c]) }
    }
  }

  groups
}

test "every wash that can be asked for gets dealt, with two or three dyes in each garment" {
  set_time_limit(120s)
  cycle = each(Cycle.all)
  for number in 1..=last_wash_number {
    wash = deal(WashName(cycle, number))
    expect wash.load.dyes.all(dyes => 2 <= dyes.size <= 3 and Set.of(dyes).size == dyes.size)
    expect wash.stain.any(dye => dye.hue == :pink)
  }
}

test "a plain search finds one explanation, which is the guilty garments" (number: WashNumber) {
  (cycle, fewest, most) =
    each((Cycle.delicates, 1, 1), (Cycle.cottons, 2, 2), (Cycle.boil, 2, 3), (Cycle.eco, 2, 2))
  wash = deal(WashName(cycle, number))
  stain = wash.stain.map(dye => Text(dye.name)).sorted()
  allowed = groups_of_up_to_three().filter(group => fewest <= group.size <= most)
  found = allowed.filter(group => combined(wash, group) == stain)
  expect found == [wash.guilty.members().map(garment => Int(garment))]
}

// The spots that some dyes make in one blend, worked out from their distances.
fn spots_in(dyes: [Dye], blend: Blend) -> List<(Int, Int)> {
  var spots = List<(Int, Int)>()
  for dye in dyes {
    spot: (Int, Int) = (Int(dye.hue), dye.distance(blend))
    if not spots.has(spot) { spots.push(spot) }
  }

  spots.sorted()
}

test "in every Eco wash and every blend, some wrong pair makes just the stain's spots" {
  set_time_limit(120s)
  pairs = groups_of_up_to_three().filter(group => group.size == 2)
  for number in 1..=last_wash_number {
    wash = deal(WashName(:eco, number))
    wrong = pairs.filter(pair => pair != wash.guilty.members().map(garment => Int(garment)))
    for blend in Blend.all {
      stain = spots_in(wash.stain, blend)
      expect wrong.any(
        pair => spots_in(wash.load.dyes[pair[0]] + wash.load.dyes[pair[1]], blend) == stain
      )
    }
  }
}

test "in every Eco wash, a player could make the proof's two runs" {
  set_time_limit(120s)
  for number in 1..=last_wash_number {
    var game = Game(WashName(:eco, number))
    expect game.toggle_dab(0, :stain)
    for blend in proof_sheet(deal(WashName(:eco, number)), Group {}).runs {
      expect game.run(0, blend)
    }
  }
}

test "every Eco wash is dealt at the first try, so there's no wait" {
  for number in 1..=last_wash_number {
    var rng = numbers_for(WashName(:eco, number), eco_draws[number - 1])
    expect propose(edit rng, :eco, full_bottles(WashName(:eco, number))) is not none
  }
}

test "any garment may be guilty, and a boil wash has two of them or three" {
  washes = List.filled_by(60, i => deal(WashName(:boil, i + 1)))
  expect Garment.all.all(garment => washes.any(wash => wash.guilty.has(garment)))
  expect washes.count(wash => wash.guilty.size() == 2) >= 15
  expect washes.count(wash => wash.guilty.size() == 3) >= 15
}

// Has all that a player can learn of a wash: each garment's dyes, and whether it ran.
fn listing(wash: Wash) -> List<Text> {
  Garment.all.map(garment => {
    dyes = wash.load.dyes_in(garment).map(dye => Text(dye.name)).join(" ")
    "{garment.name}: {dyes}{if wash.guilty.has(garment) { " (ran)" } else { "" }}"
  })
}

test "the first boil wash is the one that it has always been" {
  expect listing(deal(WashName(:boil, 1))) == [
    "ankle_sock: frogite duskol",
    "t_shirt: sproutin puddline prawnol (ran)",
    "mitten: sproutin flamingine prawnol",
    "rugby_sock: gherkinol puddline rhubarbin",
    "shorts: denimite rhubarbin puddline",
    "scarf: gherkinol prawnol",
    "bed_sock: denimite mackerelin prawnol",
    "bobble_hat: puddline rhubarbin mackerelin (ran)",
  ]
}

// Players share a wash by its number, and a saved game keeps nothing else. So if this fails, mend
// the dealer and not the digest. New washes belong in a new cycle.
test "no numbered wash has changed" {
  set_time_limit(120s)
  (cycle, digest) = each(
    (Cycle.delicates, "cdc88a3d06cdfbb1"),
    (Cycle.cottons, "7ce08da56f816df5"),
    (Cycle.boil, "66608916bf18a6d0"),
    (Cycle.eco, "a1ef94a5bffd07d1"),
  )

  lines = List.filled_by(999, i => listing(deal(WashName(cycle, i + 1))).join(", "))
  expect codec.hex(sha256.sha256(lines.join("\n")))[..16] == digest
}
