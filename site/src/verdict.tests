import ./dealer { deal }
import ./helpers { handmade_wash }
import ./wash { Cycle }
import ./wash_name { WashName, WashNumber }

test "a wrong accusation is told of its stray dyes, and of those that it leaves out" {
  expect objections(handmade_wash(), Group.of([:t_shirt, :scarf])) == [
    "The T-shirt has Flamingine, but the stain doesn't.",
    "Nothing you named has the stain's Blushine.",
  ]
}

test "only the right accusation meets no objection" (cycle: Cycle, number: WashNumber) {
  wash = deal(WashName(cycle, number))
  allowed = List.filled_by(256, i => Group { bits: u8(i) }).filter(group => cycle.allows(group))
  expect allowed.filter(group => objections(wash, group).is_empty()) == [wash.guilty]
}

test "the proof has the stain, then the guilty, then as many of the wrongly accused as fit" {
  proof = proof_sheet(handmade_wash(), Group.of([:t_shirt, :scarf, :bed_sock]))
  expect proof.lanes.map(sample => Text(sample.label()))
    == ["Stain", "Ankle sock", "Mitten", "T-shirt", "Scarf"]
}

expect garment_names(Group.of([:mitten])) == "the mitten"

expect garment_names(Group.of([:t_shirt, :scarf, :bed_sock]))
  == "the T-shirt, the scarf and the bed sock"
