// A hint is a run that the player can still make. It's usually in the blend that separates the most
// of the spots that are still confused, and planned_hints.stet has the others.
import ./blends { Blend }
import ./bottles { bottles_left, can_pour, full_bottles }
import ./evidence {
  Confusion, confusions, evidence_lasts, is_told_apart, own_blend, separates_any, stands_apart,
  stands_apart_between,
}
import ./game { Game, SheetIndex, sheet_count }
import ./garments { Garment }
import ./planned_hints { careful_hint, opening_hint }
import ./plans { can_reach, can_solve, is_solvable }
import ./sheets { Sample, Sheet, lanes_on_a_sheet }
import ./wash { Wash }

// `sheet` is what the player's sheet should be before the run. A dry one may have new dabs.
pub data Hint { index: SheetIndex, sheet: Sheet, blend: Blend }

// The sheets as they would be after the hint's run.
pub fn Hint.made_on(self, sheets: [Sheet]) -> List<Sheet> {
  require sheets.size == sheet_count and not @sheet.is_turned()

  var made = sheets.list()
  made[@index] = @sheet.after(@blend)
  made
}

// What a press of Hint is told: a run to make, or why there's none.
pub type Answer = run(Hint) | nothing_confused | no_useful_run

// Whether these sheets have left enough in the wash's bottles for this blend.
pub fn has_solvent(wash: Wash, sheets: [Sheet], blend: Blend) -> Bool {
  can_pour(bottles_left(wash.bottles, sheets), blend)
}

// The confused spots that would be told apart, if this sheet were run in this blend. A run that
// can't be made separates none.
pub fn separated_by(wash: Wash, sheets: [Sheet], sheet: Sheet, blend: Blend) -> List<Confusion> {
  claim every spot: Confusion {
    result.has(spot)
      == (sheet.can_run(blend)
        and has_solvent(wash, sheets, blend)
        and confusions(wash, sheets).has(spot)
        and is_told_apart(wash, sheets + [sheet.after(blend)], spot.sample, spot.dye))
  }

  if not sheet.can_run(blend) or not has_solvent(wash, sheets, blend) { return [] }
  afterward = sheets + [sheet.after(blend)]
  confusions(wash, sheets).filter(spot => is_told_apart(wash, afterward, spot.sample, spot.dye))
}

fn best_blend(wash: Wash, sheets: [Sheet], sheet: Sheet) -> Blend? {
  claim (result is none)
    == every blend: Blend { separated_by(wash, sheets, sheet, blend).is_empty() }
  claim if result is some(best) {
    every blend: Blend {
      separated_by(wash, sheets, sheet, blend).size <= separated_by(wash, sheets, sheet, best).size
    }
  }

  best = try Blend.all.max_by(blend => separated_by(wash, sheets, sheet, blend).size)
  if separated_by(wash, sheets, sheet, best).is_empty() { none } else { best }
}

// Whether the sheet has all of the confused spots, or else is full of samples that it needs.
pub spec fn is_well_used(sheet: Sheet, confused: [Confusion]) -> Bool {
  (every spot in confused { sheet.lanes.has(spot.sample) })
    or sheet.lanes.size == lanes_on_a_sheet and every sample in sheet.lanes {
      sample == :stain or any spot in confused { spot.sample == sample }
    }
}

// Whether the run is allowed, can be poured, and changes no dab on a sheet that has been run.
pub spec fn can_make(wash: Wash, sheets: [Sheet], hint: Hint) -> Bool {
  sheets.size == sheet_count
    and hint.sheet.can_run(hint.blend)
    and has_solvent(wash, sheets, hint.blend)
    and (hint.sheet == sheets[hint.index] or hint.sheet.is_dry() and sheets[hint.index].is_dry())
}

// Whether the run would throw away the chance to leave nothing confused.
pub spec fn spoils(wash: Wash, sheets: [Sheet], hint: Hint) -> Bool {
  is_solvable(wash, sheets)
    and sheets.size == sheet_count
    and not hint.sheet.is_turned()
    and not is_solvable(wash, hint.made_on(sheets))
}

// Whether each blend that would separate more than this many spots on the sheet spoils the wash.
pub spec fn is_most(
  count: Int,
  wash: Wash,
  sheets: [Sheet],
  index: SheetIndex,
  sheet: Sheet,
) -> Bool {
  every blend: Blend {
    separated_by(wash, sheets, sheet, blend).size <= count
      or spoils(wash, sheets, Hint { index, sheet, blend })
  }
}

// Whether the hint keeps the greedy hint's rules, except where they would spoil the wash. No blend
// separates more on its sheet, and it spends dry paper only if no turn would help, and uses it
// well.
pub spec fn is_thrifty(wash: Wash, sheets: [Sheet], hint: Hint) -> Bool {
  count = separated_by(wash, sheets, hint.sheet, hint.blend).size
  has_no_useful_turn = every index in 0..sheet_count {
    sheets.size == sheet_count
      and (sheets[index].is_dry() or is_most(0, wash, sheets, index, sheets[index]))
  }

  is_most(count, wash, sheets, hint.index, hint.sheet)
    and (not hint.sheet.is_dry()
      or has_no_useful_turn and is_well_used(hint.sheet, confusions(wash, sheets)))
}

pub fn find_hint(wash: Wash, sheets: [Sheet], at_hand: SheetIndex) -> Hint? {
  require sheets.size == sheet_count

  claim if result is some(hint) {
    can_make(wash, sheets, hint) and not confusions(wash, sheets).is_empty()
  }

  // If what's left could leave nothing confused, there's a hint until it does, and after each one
  // that's still so. There are at most six runs, so following the hints gets there.
  claim if is_solvable(wash, sheets) {
    match result {
      some(hint) => is_solvable(wash, hint.made_on(sheets))
      none => confusions(wash, sheets).is_empty()
    }
  }

  // There's none only if no runs that are left would separate anything, alone or together.
  claim if result is none {
    every ending: List<Sheet> {
      not can_reach(wash, sheets, ending)
        or not separates_any(wash, ending, confusions(wash, sheets))
    }
  }

  // Unless solvent is short, there's one while any spot is confused and any sheet is dry.
  claim if result is none and wash.cycle != :eco {
    confusions(wash, sheets).is_empty() or every sheet in sheets { not sheet.is_dry() }
  }

  // It's the greedy hint unless that would spoil the wash. So wherever greedy hints would get to
  // the end, they're the ones that are given.
  claim if greedy_hint(wash, sheets, at_hand) is some(hint) and not spoils(wash, sheets, hint) {
    result == hint
  }

  claim if result is some(hint) { is_thrifty(wash, sheets, hint) }

  greedy = greedy_hint(wash, sheets, at_hand)
  if greedy is some(hint) and can_solve(wash, hint.made_on(sheets)) { return hint }
  if can_solve(wash, sheets) { return careful_hint(wash, sheets, at_hand) }

  // The wash can't be finished now, but some spots may still be separated.
  if greedy is some(hint) { return hint }
  opening_hint(wash, sheets)
}

// The run that does best by itself, with no thought for those that will follow.
pub fn greedy_hint(wash: Wash, sheets: [Sheet], at_hand: SheetIndex) -> Hint? {
  require sheets.size == sheet_count

  claim if result is some(hint) { can_make(wash, sheets, hint) }

  // It separates something that's confused, and no other blend would separate more on that sheet.
  claim if result is some(hint) {
    count = separated_by(wash, sheets, hint.sheet, hint.blend).size
    count > 0 and every blend: Blend { separated_by(wash, sheets, hint.sheet, blend).size <= count }
  }

  // It wastes no paper. It spends a dry sheet only if no turn would help, and then leaves off a
  // confused spot only if the sheet has no lane to spare.
  claim if result is some(hint) and hint.sheet.is_dry() {
    every sheet in sheets {
      sheet.is_dry() or every blend: Blend { separated_by(wash, sheets, sheet, blend).is_empty() }
    }
  }

  claim if result is some(hint) and hint.sheet.is_dry() {
    is_well_used(hint.sheet, confusions(wash, sheets))
  }

  // There's a hint whenever one of the sheets, as it stands, could separate something.
  claim if result is none {
    every sheet in sheets {
      every blend: Blend { separated_by(wash, sheets, sheet, blend).is_empty() }
    }
  }

  // There's also one whenever a dry sheet could, with any dabs at all.
  claim if result is none and any sheet in sheets { sheet.is_dry() } {
    every dabbed: Sheet {
      every blend: Blend {
        not dabbed.is_dry() or separated_by(wash, sheets, dabbed, blend).is_empty()
      }
    }
  }

  // Unless solvent is short, that's while any spot is confused and any sheet is dry.
  claim if result is none and wash.cycle != :eco {
    confusions(wash, sheets).is_empty() or every sheet in sheets { not sheet.is_dry() }
  }

  if find_turn(wash, sheets, at_hand) is some(hint) { return hint }

  index = if sheets[at_hand].is_dry() {
    at_hand
  } else {
    try sheets.find_where(sheet => sheet.is_dry())
  }

  // The stain needn't push a garment off a full sheet, if it can be compared from another.
  (own, confused) = (sheets[index], confusions(wash, sheets))
  is_full =
    own.lanes.size == lanes_on_a_sheet and own.lanes.all(sample => is_in_doubt(sample, confused))
  if is_full and best_blend(wash, sheets, own) is some(blend) {
    return Hint { index, sheet: own, blend }
  }

  filled = filled_sheet(own.lanes, confused)
  if best_blend(wash, sheets, filled) is some(blend) { return Hint { index, sheet: filled, blend } }

  sheet = redabbed_sheet(wash, sheets, filled) else {
    proof dry_paper_is_no_use(wash, sheets)
    return none
  }

  Hint { index, sheet, blend: try best_blend(wash, sheets, sheet) }
}

// The blends that are left may separate nothing on the filled sheet, and still help a garment that
// it had no room for. This makes room for those, if there are any.
fn redabbed_sheet(wash: Wash, sheets: [Sheet], filled: Sheet) -> Sheet? {
  require sheets.size == sheet_count
  proved require filled.is_dry() and filled.lanes.has(:stain)
  proved require is_well_used(filled, confusions(wash, sheets))
  proved require every blend: Blend { separated_by(wash, sheets, filled, blend).is_empty() }

  claim if result is some(sheet) {
    sheet.is_dry()
      and is_well_used(sheet, confusions(wash, sheets))
      and any blend: Blend { not separated_by(wash, sheets, sheet, blend).is_empty() }
  }

  claim if result is none {
    every spot in confusions(wash, sheets) { not can_separate(wash, sheets, spot) }
  }

  separable = confusions(wash, sheets).filter(spot => can_separate(wash, sheets, spot))
  if separable.is_empty() { return none }
  prove every spot in separable { not filled.lanes.has(spot.sample) } by {
    dry_paper_separates(wash, sheets, filled, spot)
  }

  redabbed = with_room_for(filled, separable)
  prove any blend: Blend { not separated_by(wash, sheets, redabbed, blend).is_empty() } by {
    if separable.first_where(spot => redabbed.lanes.has(spot.sample)) is some(spot) {
      dry_paper_separates(wash, sheets, redabbed, spot)
    }
  }

  redabbed
}

// Whether some blend that can still be poured would, by itself, tell this spot apart.
fn can_separate(wash: Wash, sheets: [Sheet], spot: Confusion) -> Bool {
  claim result == any blend: Blend {
    has_solvent(wash, sheets, blend) and stands_apart(spot.dye, wash.stain, [blend])
  }

  claim result or wash.cycle == :eco

  prove stands_apart(spot.dye, wash.stain, [own_blend(spot.dye)])
  Blend.all.any(
    blend => has_solvent(wash, sheets, blend) and stands_apart(spot.dye, wash.stain, [blend])
  )
}

// Dabs the garments that have these spots next to the stain, which pushes the last dabs off.
fn with_room_for(full: Sheet, spots: [Confusion]) -> Sheet {
  proved require full.lanes.size == lanes_on_a_sheet and not spots.is_empty()
  claim result.is_dry() and result.lanes.size == lanes_on_a_sheet and result.lanes.has(:stain)
  claim any spot in spots { result.lanes.has(spot.sample) }
  claim every sample in result.lanes {
    sample == :stain or is_in_doubt(sample, spots) or full.lanes.has(sample)
  }

  samples = Garment.all.map(garment => Sample.garment(garment))
  needed = [Sample.stain] + samples.filter(sample => is_in_doubt(sample, spots))
  Sheet { lanes: (needed + full.lanes[1..])[..lanes_on_a_sheet] }
}

// A turn that would separate something, on the sheet at hand if possible.
fn find_turn(wash: Wash, sheets: [Sheet], at_hand: SheetIndex) -> Hint? {
  require sheets.size == sheet_count

  if not sheets[at_hand].is_dry() and best_blend(wash, sheets, sheets[at_hand]) is some(blend) {
    return Hint { index: at_hand, sheet: sheets[at_hand], blend }
  }

  for index, sheet in sheets {
    if not sheet.is_dry() and best_blend(wash, sheets, sheet) is some(blend) {
      return Hint { index, sheet, blend }
    }
  }

  none
}

// Whether the sample is a garment that has a confused spot.
pub fn is_in_doubt(sample: Sample, confused: [Confusion]) -> Bool {
  sample != :stain and confused.any(spot => spot.sample == sample)
}

// Dabs the stain, and then the garments that are in doubt: first the player's own, and then those
// that have the most confused spots. The player's other dabs stay if there's room.
pub fn filled_sheet(own: [Sample], confused: [Confusion]) -> Sheet {
  claim result.is_dry() and result.lanes.has(:stain) and is_well_used(result, confused)
  claim confused.is_empty() or any spot in confused { result.lanes.has(spot.sample) }
  claim every i, sample in own.filter(sample => is_in_doubt(sample, confused)) {
    i >= lanes_on_a_sheet - 1 or result.lanes.has(sample)
  }

  samples = Garment.all.map(garment => Sample.garment(garment))
  kept = own.filter(sample => is_in_doubt(sample, confused))
  var added = samples.filter(sample => is_in_doubt(sample, confused) and not own.has(sample))
  added.sort_by(sample => -confused.count(spot => spot.sample == sample))
  needed = [Sample.stain] + kept + added
  prove every spot in confused { needed.has(spot.sample) }
  if needed.size >= lanes_on_a_sheet { return Sheet { lanes: needed[..lanes_on_a_sheet] } }
  var others = own.filter(sample => not needed.has(sample))
  others.truncate(lanes_on_a_sheet - needed.size)
  Sheet { lanes: needed + others }
}

// A dry sheet with the stain can separate any such spot that's dabbed on it.
proof fn dry_paper_separates(wash: Wash, sheets: [Sheet], sheet: Sheet, spot: Confusion) {
  require sheets.size == sheet_count
  require confusions(wash, sheets).has(spot) and can_separate(wash, sheets, spot)

  claim if sheet.is_dry() and sheet.lanes.has(:stain) and sheet.lanes.has(spot.sample) {
    any blend: Blend { separated_by(wash, sheets, sheet, blend).has(spot) }
  }

  if sheet.is_dry()
      and sheet.lanes.has(:stain)
      and sheet.lanes.has(spot.sample)
      and Blend.all.first_where(
        blend => has_solvent(wash, sheets, blend) and stands_apart(spot.dye, wash.stain, [blend])
      ) is some(blend) {
    prove stands_apart_between(spot.dye, wash.stain, sheet.after(blend), sheet.after(blend))
  }
}

// If there are no such spots, no dry sheet separates anything, since it would share just its one
// blend with any other sheet.
proof fn dry_paper_is_no_use(wash: Wash, sheets: [Sheet]) {
  require sheets.size == sheet_count
  require every spot in confusions(wash, sheets) { not can_separate(wash, sheets, spot) }

  claim every dabbed: Sheet {
    every blend: Blend {
      not dabbed.is_dry() or separated_by(wash, sheets, dabbed, blend).is_empty()
    }
  }

  prove every dabbed: Sheet {
    every blend: Blend {
      not dabbed.is_dry() or separated_by(wash, sheets, dabbed, blend).is_empty()
    }
  } by {
    if dabbed.is_dry() and separated_by(wash, sheets, dabbed, blend).first() is some(spot) {
      prove separated_by(wash, sheets, dabbed, blend).has(spot)
      prove not is_told_apart(wash, sheets, spot.sample, spot.dye)
      prove stands_apart(spot.dye, wash.stain, [blend])
    }
  }
}

// A player who takes a hint can make its run, and then has the sheets that it planned on, and sees
// apart each spot that it promised to separate. Nothing calls this. It ties the hints' claims to
// the game's own moves.
pub fn hint_comes_true(take game: Game, wash: Wash, at_hand: SheetIndex) -> Bool {
  claim result

  if game.is_over or wash.bottles != full_bottles(game.cycle, game.number) { return true }
  hint = find_hint(wash, game.sheets, at_hand) else return true
  promised = separated_by(wash, game.sheets, hint.sheet, hint.blend)
  planned = hint.made_on(game.sheets)
  spec foreseen = game.sheets + [hint.sheet.after(hint.blend)]
  game.take_hint(hint)
  if not game.run(hint.index, hint.blend) { return false }

  // The hint was worked out with its sheet added to the others. In the game it takes one's place.
  prove every i, sheet in foreseen {
    game.sheets[if i < sheet_count { i } else { hint.index }].follows(sheet)
  }

  prove every spot in promised { is_told_apart(wash, game.sheets, spot.sample, spot.dye) } by {
    evidence_lasts(wash, foreseen, game.sheets, spot)
  }

  game.sheets == planned
    and promised.all(spot => is_told_apart(wash, game.sheets, spot.sample, spot.dye))
}
