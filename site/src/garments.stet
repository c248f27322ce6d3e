// The eight garments that are in every wash, and groups of them.
import json { Json }

pub table Garment | label: Str {
  ankle_sock      | "Ankle sock"
  t_shirt         | "T-shirt"
  mitten          | "Mitten"
  rugby_sock      | "Rugby sock"
  shorts          | "Shorts"
  scarf           | "Scarf"
  bed_sock        | "Bed sock"
  bobble_hat      | "Bobble hat"
}

pub Garment is Json

pub const garment_count = 8

// A group has one bit for each garment, so a claim or a loop can go over all 256 of them.
pub data Group is Json { bits: u8 = 0 }

fn bit(garment: Garment) -> u8 { u8(1) << Int(garment) }

pub fn Group.of(garments: [Garment]) -> Group {
  var group = Group {}
  for garment in garments { group.add(garment) }
  group
}

pub fn Group.has(self, garment: Garment) -> Bool { (@bits & bit(garment)) != 0 }

pub fn Group.add(edit self, garment: Garment) {
  claim every other: Garment { @has(other) == (other == garment or (old self).has(other)) }

  @bits |= bit(garment)
}

pub fn Group.remove(edit self, garment: Garment) {
  claim every other: Garment { @has(other) == (other != garment and (old self).has(other)) }

  @bits &= ~bit(garment)
}

pub fn Group.members(self) -> List<Garment> {
  claim result.size == @size() and every garment: Garment { result.has(garment) == @has(garment) }

  Garment.all.filter(garment => @has(garment))
}

pub fn Group.size(self) -> Int { Garment.all.count(garment => @has(garment)) }

test "a group lists its garments once each, in the order of the line" {
  var group = Group.of([:bobble_hat, :ankle_sock, :scarf, :ankle_sock])
  expect group.members() == [:ankle_sock, :scarf, :bobble_hat] and group.size() == 3
  group.remove(:scarf)
  group.remove(:mitten)
  expect group.members() == [:ankle_sock, :bobble_hat]
}
