// One player's attempt at one wash, and the moves that they can make.
import json { Json }
import ./blends { Blend, Solvent }
import ./bottles { Bottles, bottles_left, can_pour, full_bottles, is_within, poured_on }
import ./garments { Garment, Group }
import ./hints { Hint }
import ./sheets { Sample, Sheet, lanes_on_a_sheet }
import ./wash { Cycle, Wash }
import ./wash_name { WashName, WashNumber }

pub const sheet_count = 3

pub type SheetIndex = Int where 0 <= it < sheet_count

// What the player has decided about a garment.
pub type Mark = undecided | cleared | suspected

pub type Game {
  // A save has the wash's name as these two fields. Other modules get it from `name()`.
  cycle: Cycle,
  number: WashNumber,
  pub readonly sheets: List<Sheet>,
  pub readonly cleared: Group = Group {},
  pub readonly suspects: Group = Group {},
  pub readonly has_had_hint: Bool = false,
  pub readonly is_over: Bool = false,
}
  claim @sheets.size == sheet_count
  claim not Garment.all.any(garment => @cleared.has(garment) and @suspects.has(garment))
  // Only an allowed group is ever accused.
  claim if @is_over { @cycle.allows(@suspects) }
  // No Eco wash ever uses more of a solvent than it started with, and only a run pours any.
  claim is_within(full_bottles(WashName(@cycle, @number)), @sheets)
  claim every method except [run] {
    every solvent: Solvent {
      poured_on(@sheets, solvent) == poured_on(old @sheets, solvent)
    }
  }
  claim every method { @follows(old self) }
  // No other move costs the hint's star, ends the game or loses a mark.
  claim every method except [take_hint] { @has_had_hint == old @has_had_hint }
  claim every method except [accuse] { @is_over == old @is_over }
  claim every method except [toggle_mark] {
    @cleared == old @cleared and @suspects == old @suspects
  }

pub Game is Json

// Whether play could have led from the earlier game to this one. Nothing takes back a run, a hint
// or an accusation.
pub spec fn Game.follows(self, earlier: Game) -> Bool {
  if earlier.is_over { return self == earlier }
  @name() == earlier.name()
    and (every i, sheet in earlier.sheets { @sheets[i].follows(sheet) })
    and (@has_had_hint or not earlier.has_had_hint)
}

pub fn Game.new(name: WashName) -> Game {
  claim not result.has_had_hint and every sheet in result.sheets { sheet == Sheet {} }

  Game { cycle: name.cycle, number: name.number, sheets: List.filled(sheet_count, Sheet {}) }
}

pub fn Game.name(self) -> WashName { WashName(@cycle, @number) }

pub fn Game.is_of(self, name: WashName) -> Bool { @cycle == name.cycle and @number == name.number }

// Whether the game has a dab, a mark or a hint's charge.
pub fn Game.is_begun(self) -> Bool {
  spec is_blank = every sheet in @sheets { sheet == Sheet {} }
  spec is_unmarked = @cleared == Group {} and @suspects == Group {}
  claim result == not (is_blank and is_unmarked and not @has_had_hint)

  self != Game(@name())
}

// A turn counts as a run.
pub fn Game.run_count(self) -> Int { @sheets.sum(sheet => sheet.runs.size) }

// What's left in the bottles, if this wash has any.
pub fn Game.bottles(self) -> Bottles? { bottles_left(full_bottles(@name()), @sheets) }

// Dabs the sample on the sheet's next lane, or takes it off if it's there. Returns false if the
// sheet has been run or is full.
pub fn Game.toggle_dab(edit self, index: SheetIndex, sample: Sample) -> Bool {
  spec before = old @sheets[index]
  claim result
    == (not old @is_over
      and before.is_dry()
      and (before.lanes.has(sample) or before.lanes.size < lanes_on_a_sheet))
  claim if result { @sheets[index].lanes.has(sample) != before.lanes.has(sample) }
  claim if not result { identical(self, old self) }
  claim every other: Sample {
    other == sample or @sheets[index].lanes.has(other) == before.lanes.has(other)
  }

  claim every i, sheet in old @sheets { i == index or @sheets[i] == sheet }

  // Evidence can't be tampered with.
  claim every i, sheet in old @sheets {
    if not sheet.is_dry() { @sheets[i] == sheet }
  }

  if @is_over or not @sheets[index].is_dry() { return false }
  var lanes = @sheets[index].lanes.filter(other => other != sample)
  if not @sheets[index].lanes.has(sample) {
    if lanes.size == lanes_on_a_sheet { return false }
    lanes.push(sample)
  }

  @sheets[index] = Sheet { lanes }
  true
}

// Runs a dry sheet, or turns one that has had its first run.
pub fn Game.run(edit self, index: SheetIndex, blend: Blend) -> Bool {
  spec before = old @sheets[index]
  claim result
    == (not old @is_over and before.can_run(blend) and can_pour((old self).bottles(), blend))
  claim if result {
    every solvent: Solvent {
      poured_on(@sheets, solvent) == poured_on(old @sheets, solvent) + blend.measures_of(solvent)
    }
  }

  claim if result { @sheets[index].lanes == before.lanes }
  claim if result { @sheets[index].runs == before.runs + [blend] }
  claim if not result { identical(self, old self) }
  claim every i, sheet in old @sheets { i == index or @sheets[i] == sheet }

  if @is_over or not @sheets[index].can_run(blend) or not can_pour(@bottles(), blend) {
    return false
  }

  @sheets[index].runs.push(blend)
  true
}

// Notes that Hint has answered. If it has a run to suggest on a dry sheet, this dabs its samples.
pub fn Game.take_hint(edit self, hint: read Hint?) {
  claim old @is_over or @has_had_hint
  claim if old @is_over { identical(self, old self) }
  claim every i, sheet in old @sheets {
    if hint?.index != i or not sheet.is_dry() { @sheets[i] == sheet }
  }

  if @is_over { return }
  @has_had_hint = true
  if hint is some(run) and @sheets[run.index].is_dry() {
    @sheets[run.index] = Sheet { lanes: run.sheet.lanes }
  }
}

pub fn Game.first_dry_sheet(self) -> SheetIndex? {
  claim (result is none) == every sheet in @sheets { not sheet.is_dry() }

  SheetIndex.of(try @sheets.find_where(sheet => sheet.is_dry()))
}

pub fn Game.mark_on(self, garment: Garment) -> Mark {
  if @suspects.has(garment) { return :suspected }
  if @cleared.has(garment) { :cleared } else { :undecided }
}

// Gives the garment this mark, or takes the mark off if it has it already.
pub fn Game.toggle_mark(edit self, garment: Garment, mark: Mark) {
  claim old @is_over
    or @mark_on(garment) == if (old self).mark_on(garment) == mark { :undecided } else { mark }
  claim every other: Garment {
    other == garment or @mark_on(other) == (old self).mark_on(other)
  }

  // An accusation is final.
  claim if old @is_over { identical(self, old self) }
  claim @sheets == old @sheets

  if @is_over { return }
  was_marked = @mark_on(garment) == mark
  @cleared.remove(garment)
  @suspects.remove(garment)
  if was_marked { return }
  if mark == :cleared { @cleared.add(garment) }
  if mark == :suspected { @suspects.add(garment) }
}

pub fn Game.can_accuse(self) -> Bool { not @is_over and @cycle.allows(@suspects) }

// The suspects are accused as they stand, if they're an allowed group.
pub fn Game.accuse(edit self) {
  claim identical(self, Game { ..old self, is_over: @cycle.allows(old @suspects) })

  if @can_accuse() { @is_over = true }
}

pub fn Game.is_won(self, wash: Wash) -> Bool {
  // Any accusation that explains the stain wins, and no other does.
  claim if wash.cycle == @cycle {
    result == (@is_over and wash.load.explains(@suspects, wash.stain))
  }

  @is_over and @suspects == wash.guilty
}
