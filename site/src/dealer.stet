// Makes up washes. The code here only proposes them, and `Wash.of` decides whether they're fair.
import random { Rng }
import ./bottles { Bottles, full_bottles }
import ./dyes { Dye, Hue }
import ./eco_draws { eco_draws }
import ./garments { Garment, Group, garment_count }
import ./wash { Cycle, Load, Wash }
import ./wash_name { WashName, last_wash_number }

const most_dyes_in_a_stain = 7

// This was picked to make the first wash a colorful one. Changing it changes every wash.
const first_seed = 15

// The same name always gives the same wash, so a saved game needs nothing more.
pub fn deal(name: WashName) -> Wash {
  claim result.cycle == name.cycle and result.bottles == full_bottles(name)

  var rng = numbers_for(name, if name.cycle == :eco { eco_draws[name.number - 1] } else { 0 })
  loop {
    if propose(edit rng, name.cycle, full_bottles(name)) is some(wash) { return wash }
  }
}

// The random numbers for one draw of a wash. No two draws share them.
fn numbers_for(name: WashName, draw: Int) -> Rng {
  random.stream(first_seed + name.number + draw * last_wash_number, Int(name.cycle))
}

fn propose(edit rng: Rng, cycle: Cycle, bottles: Bottles?) -> Wash? {
  claim if result is some(wash) { wash.cycle == cycle and wash.bottles == bottles }

  var line = Garment.all.list()
  rng.shuffle(edit line)
  guilty_count = rng.between(cycle.fewest, cycle.most)
  (guilty, innocent) = (line[..guilty_count], line[guilty_count..])

  var load = Load { dyes: List.filled(garment_count, List<Dye>()) }
  for garment in guilty { load.dyes[Int(garment)] = pick_dyes(edit rng, Dye.all) }
  stain = Dye.all.filter(dye => load.group_has(Group.of(guilty), dye))
  if not is_murky_pink(stain) { return none }

  for place, garment in innocent {
    load.dyes[Int(garment)] = match place {
      // One or two are dyed at random, and can often be cleared at a glance.
      0 => pick_dyes(edit rng, Dye.all)
      1 if cycle != :boil => pick_dyes(edit rng, Dye.all)
      // One may have only the stain's dyes, so that no spot will ever clear it.
      2 if rng.chance(0.6) => pick_dyes(edit rng, stain)
      else => try pick_decoy(edit rng, stain)
    }
  }

  Wash.of(cycle, load, Group.of(guilty), bottles)
}

fn pick_dyes(edit rng: Rng, choices: [Dye]) -> List<Dye> {
  count = rng.between(2, 3)
  var picked = rng.sample(choices, count)
  rng.shuffle(edit picked)
  picked
}

// A decoy has the stain's dyes, except for one that only looks like one of them.
fn pick_decoy(edit rng: Rng, stain: [Dye]) -> List<Dye>? {
  var picked = pick_dyes(edit rng, stain)
  place = rng.below(picked.size)
  lookalikes = Dye.all.filter(dye => dye.hue == picked[place].hue and not stain.has(dye))
  picked[place] = try rng.choice(lookalikes)
  picked
}

// No hue outnumbers pink, and there's some other hue to muddy it.
fn is_murky_pink(stain: [Dye]) -> Bool {
  pinks = stain.count(dye => dye.hue == :pink)
  3 <= stain.size <= most_dyes_in_a_stain
    and pinks < stain.size
    and Hue.all.all(hue => stain.count(dye => dye.hue == hue) <= pinks)
}
