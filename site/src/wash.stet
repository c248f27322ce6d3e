// A wash is one puzzle: the dyes in each garment, the garments that ran, and the stain they made.
import json { Json }
import ./blends { Blend }
import ./bottles { Bottles, can_pour_all }
import ./dyes { Dye, Hue, look_alike }
import ./garments { Garment, Group, garment_count }
import ./sheets { Spot, spot_of, spots_of }

// The cycle sets the difficulty, by saying how many garments may have run.
pub table Cycle | label: Str  | fewest: Int | most: Int {
  delicates     | "Delicates" | 1           | 1
  cottons       | "Cottons"   | 2           | 2
  boil          | "Boil wash" | 2           | 3
  eco           | "Eco wash"  | 2           | 2
}

pub Cycle is Json

pub fn Cycle.allows(self, group: Group) -> Bool { @fewest <= group.size() <= @most }

pub fn Cycle.how_many(self) -> Text {
  if @fewest == @most {
    @most.with_noun("garment", "garments")
  } else {
    "{@fewest} or {@most} garments"
  }
}

// The dyes in each garment, in the order of Garment's cases.
pub data Load { dyes: List<List<Dye>> } where dyes.size == garment_count

pub fn Load.dyes_in(self, garment: Garment) -> [Dye] { @dyes[Int(garment)] }

// The hues that anyone can see in the garment, without running it.
pub fn Load.hues_in(self, garment: Garment) -> List<Hue> {
  var hues = List<Hue>()
  for dye in @dyes_in(garment) {
    if not hues.has(dye.hue) { hues.push(dye.hue) }
  }

  hues
}

pub fn Load.group_has(self, group: Group, dye: Dye) -> Bool {
  Garment.all.any(garment => group.has(garment) and @dyes_in(garment).has(dye))
}

// Whether the group's dyes, taken together, are the stain's: no more and no fewer.
pub fn Load.explains(self, group: Group, stain: [Dye]) -> Bool {
  claim result == every dye: Dye {
    stain.has(dye) == any garment: Garment { group.has(garment) and @dyes_in(garment).has(dye) }
  }

  Dye.all.all(dye => @group_has(group, dye) == stain.has(dye))
}

// Whether these blends tell each dye of the stain from every other dye in the load.
fn Load.is_parted_by(self, blends: [Blend], stain: [Dye]) -> Bool {
  claim result == every dyes in @dyes {
    every dye in dyes {
      every other in stain {
        dye == other
          or dye.hue != other.hue
          or any blend in blends { dye.distance(blend) != other.distance(blend) }
      }
    }
  }

  @dyes.all(
    dyes => dyes.all(dye => stain.all(other => dye == other or not look_alike(dye, other, blends)))
  )
}

// Whether the group's spots in this one blend, put together, are just the stain's.
fn Load.passes_for(self, group: Group, stain: [Dye], blend: Blend) -> Bool {
  claim result == every spot: Spot {
    (any dye in stain { spot_of(dye, [blend]) == spot })
      == any dye: Dye { @group_has(group, dye) and spot_of(dye, [blend]) == spot }
  }

  dyes = Dye.all.filter(dye => @group_has(group, dye))
  (own, stains) = (spots_of(dyes, [blend]), spots_of(stain, [blend]))
  prove every spot: Spot {
    stains.has(spot) == any dye in stain { spot_of(dye, [blend]) == spot }
  }

  prove every spot: Spot {
    own.has(spot) == any dye: Dye { @group_has(group, dye) and spot_of(dye, [blend]) == spot }
  }

  own.all(spot => stains.has(spot)) and stains.all(spot => own.has(spot))
}

pub type Wash {
  pub readonly cycle: Cycle,
  // The bottles as they are before any run.
  pub readonly bottles: Bottles?,
  pub readonly load: Load,
  pub readonly guilty: Group,
  pub readonly stain: List<Dye>,
  // Two blends that crack the case, on a sheet that's run in one and turned in the other.
  pub readonly key: List<Blend>,
}
  // The stain contains exactly the dyes of the guilty garments.
  claim every dye: Dye {
    @stain.has(dye)
      == any garment: Garment { @guilty.has(garment) and @load.dyes_in(garment).has(dye) }
  }
  // The guilty garments are an allowed group, and no other has the same combined list.
  claim @cycle.allows(@guilty)
  claim every group: Group {
    if @cycle.allows(group) and @load.explains(group, @stain) { group == @guilty }
  }
  // Nobody has to guess: in the key's blends, no dye passes for a different one in the stain.
  claim @key.size == 2 and @load.is_parted_by(@key, @stain)
  // An Eco wash has bottles, from which both of those blends could be poured.
  claim (@bottles is not none) == (@cycle == :eco) and can_pour_all(@bottles, @key)
  // No one blend settles an Eco wash: in each, some wrong pair passes for the stain.
  claim @cycle != :eco or every blend: Blend {
    any group: Group {
      @cycle.allows(group) and group != @guilty and @load.passes_for(group, @stain, blend)
    }
  }

// Returns none if that wouldn't be a fair puzzle.
pub fn Wash.of(cycle: Cycle, load: Load, guilty: Group, bottles: Bottles? = none) -> Wash? {
  require (bottles is not none) == (cycle == :eco)
  claim if result is some(wash) {
    wash.cycle == cycle and wash.bottles == bottles and wash.load == load and wash.guilty == guilty
  }

  if not cycle.allows(guilty) { return none }
  stain = Dye.all.filter(dye => load.group_has(guilty, dye))
  if has_rival(cycle, load, guilty, stain) { return none }
  if cycle == :eco and not Blend.all.all(blend => has_double(cycle, load, guilty, stain, blend)) {
    return none
  }

  key = try find_key(load, stain, bottles)
  Wash { cycle, bottles, load, guilty, stain, key }
}

// Whether some other allowed group would have made the same stain.
fn has_rival(cycle: Cycle, load: Load, guilty: Group, stain: [Dye]) -> Bool {
  claim result or every group: Group {
    if cycle.allows(group) and load.explains(group, stain) { group == guilty }
  }

  for bits in 0..256 {
    invariant every group: Group {
      if group.bits < bits and cycle.allows(group) and load.explains(group, stain) {
        group == guilty
      }
    }

    group = Group { bits: u8(bits) }
    if group != guilty and cycle.allows(group) and load.explains(group, stain) { return true }
  }

  false
}

// Whether some other allowed group can't be told from the guilty one in this blend.
fn has_double(cycle: Cycle, load: Load, guilty: Group, stain: [Dye], blend: Blend) -> Bool {
  claim if result {
    any group: Group {
      cycle.allows(group) and group != guilty and load.passes_for(group, stain, blend)
    }
  }

  for bits in 0..256 {
    group = Group { bits: u8(bits) }
    if group != guilty and cycle.allows(group) and load.passes_for(group, stain, blend) {
      return true
    }
  }

  false
}

fn find_key(load: Load, stain: [Dye], bottles: Bottles?) -> List<Blend>? {
  claim if result is some(key) {
    key.size == 2 and load.is_parted_by(key, stain) and can_pour_all(bottles, key)
  }

  for first in Blend.all {
    for second in Blend.all {
      if not can_pour_all(bottles, [first, second]) { continue }
      if first != second and load.is_parted_by([first, second], stain) { return [first, second] }
    }
  }

  none
}
