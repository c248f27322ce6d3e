// The combined list of some garments' dyes, worked out without Group or Load's methods.
fn combined(wash: Wash, places: [Int]) -> List<Text> {
  var names = List<Text>()
  for place in places {
    for dye in wash.load.dyes[place] {
      if not names.has(dye.name) { names.push(dye.name) }
    }
  }

  names.sorted()
}

fn groups_of_up_to_three() -> List<List<Int>> {
  var groups = List<List<Int>>()
  for a in 0..8 {
    groups.push([a])
    for b in a + 1..8 {
      groups.push([a, b])
      for c in b + 1..8 { groups.push([a, b, c]) }
    }
  }

  groups
}

test "every wash that can be asked for gets dealt, with two or three dyes in each garment" {
  set_time_limit(120s)
  cycle = each(Cycle.all)
  for number in 1..=last_wash_number {
    wash = deal(cycle, number)
    expect wash.load.dyes.all(dyes => 2 <= dyes.size <= 3 and Set.of(dyes).size == dyes.size)
    expect wash.stain.any(dye => dye.hue == :pink)
  }
}

test "a plain search finds one explanation, which is the guilty garments" (number: WashNumber) {
  (cycle, fewest, most) = each((Cycle.delicates, 1, 1), (Cycle.cottons, 2, 2), (Cycle.boil, 2, 3))
  wash = deal(cycle, number)
  stain = wash.stain.map(dye => Text(dye.name)).sorted()
  allowed = groups_of_up_to_three().filter(group => fewest <= group.size <= most)
  found = allowed.filter(group => combined(wash, group) == stain)
  expect found == [wash.guilty.members().map(garment => Int(garment))]
}

test "any garment may be guilty, and a boil wash has two of them or three" {
  washes = List.filled_by(60, i => deal(:boil, i + 1))
  expect Garment.all.all(garment => washes.any(wash => wash.guilty.has(garment)))
  expect washes.count(wash => wash.guilty.size() == 2) >= 15
  expect washes.count(wash => wash.guilty.size() == 3) >= 15
}
