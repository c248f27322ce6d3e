// A wash is one puzzle: the dyes in each garment, the garments that ran, and the stain they made.
import json { Json }
import ./blends { Blend }
import ./dyes { Dye, Hue, look_alike }
import ./garments { Garment, Group, garment_count }

// The cycle sets the difficulty, by saying how many garments may have run.
pub table Cycle | label: Str  | fewest: Int | most: Int {
  delicates     | "Delicates" | 1           | 1
  cottons       | "Cottons"   | 2           | 2
  boil          | "Boil wash" | 2           | 3
  eco           | "Eco wash"  | 2           | 2
}

pub Cycle is Json

pub fn Cycle.allows(self, group: Group) -> Bool { @fewest <= group.size() <= @most }

pub fn Cycle.how_many(self) -> Text {
  if @fewest == @most {
    @most.with_noun("garment", "garments")
  } else {
    "{@fewest} or {@most} garments"
  }
}

// The dyes in each garment, in the order of Garment's cases.
pub data Load { dyes: List<List<Dye>> } where dyes.size == garment_count

pub fn Load.dyes_in(self, garment: Garment) -> [Dye] { @dyes[Int(garment)] }

// The hues that anyone can see in the garment, without running it.
pub fn Load.hues_in(self, garment: Garment) -> List<Hue> {
  var hues = List<Hue>()
  for dye in @dyes_in(garment) {
    if not hues.has(dye.hue) { hues.push(dye.hue) }
  }

  hues
}

pub fn Load.group_has(self, group: Group, dye: Dye) -> Bool {
  Garment.all.any(garment => group.has(garment) and @dyes_in(garment).has(dye))
}

// Whether the group's dyes, taken together, are the stain's: no more and no fewer.
pub fn Load.explains(self, group: Group, stain: [Dye]) -> Bool {
  claim result == every dye: Dye {
    stain.has(dye) == any garment: Garment { group.has(garment) and @dyes_in(garment).has(dye) }
  }

  Dye.all.all(dye => @group_has(group, dye) == stain.has(dye))
}

// Whether these blends tell each dye of the stain from every other dye in the load.
fn Load.is_parted_by(self, blends: [Blend], stain: [Dye]) -> Bool {
  claim result == every dyes in @dyes {
    every dye in dyes {
      every other in stain {
        dye == other
          or dye.hue != other.hue
          or any blend in blends { dye.distance(blend) != other.distance(blend) }
      }
    }
  }

  @dyes.all(
    dyes => dyes.all(dye => stain.all(other => dye == other or not look_alike(dye, other, blends)))
  )
}

pub type Wash {
  pub readonly cycle: Cycle,
  pub readonly load: Load,
  pub readonly guilty: Group,
  pub readonly stain: List<Dye>,
  // Two blends that crack the case, on a sheet that's run in one and turned in the other.
  pub readonly key: List<Blend>,
}
  // The stain contains exactly the dyes of the guilty garments.
  claim every dye: Dye {
    @stain.has(dye)
      == any garment: Garment { @guilty.has(garment) and @load.dyes_in(garment).has(dye) }
  }
  // The guilty garments are an allowed group, and no other has the same combined list.
  claim @cycle.allows(@guilty)
  claim every group: Group {
    if @cycle.allows(group) and @load.explains(group, @stain) { group == @guilty }
  }
  // Nobody has to guess: in the key's blends, no dye passes for a different one in the stain.
  claim @key.size == 2 and @load.is_parted_by(@key, @stain)

// Returns none if that wouldn't be a fair puzzle.
pub fn Wash.of(cycle: Cycle, load: Load, guilty: Group) -> Wash? {
  claim if result is some(wash) {
    wash.cycle == cycle and wash.load == load and wash.guilty == guilty
  }

  if not cycle.allows(guilty) { return none }
  stain = Dye.all.filter(dye => load.group_has(guilty, dye))
  if has_rival(cycle, load, guilty, stain) { return none }
  key = try find_key(load, stain)
  Wash { cycle, load, guilty, stain, key }
}

// Whether some other allowed group would have made the same stain.
fn has_rival(cycle: Cycle, load: Load, guilty: Group, stain: [Dye]) -> Bool {
  claim result or every group: Group {
    if cycle.allows(group) and load.explains(group, stain) { group == guilty }
  }

  for bits in 0..256 {
    invariant every group: Group {
      if group.bits < bits and cycle.allows(group) and load.explains(group, stain) {
        group == guilty
      }
    }

    group = Group { bits: u8(bits) }
    if group != guilty and cycle.allows(group) and load.explains(group, stain) { return true }
  }

  false
}

fn find_key(load: Load, stain: [Dye]) -> List<Blend>? {
  for first in Blend.all {
    for second in Blend.all {
      if first != second and load.is_parted_by([first, second], stain) { return [first, second] }
    }
  }

  none
}
