// Chooses the hint to give: the greedy one, unless that would spoil the wash or there's none.
import ./bottles { full_bottles }
import ./evidence { confusions, evidence_lasts, is_told_apart, separates_any }
import ./game { Game, SheetIndex, sheet_count }
import ./greedy_hints { greedy_hint }
import ./hint_rules { can_make, is_greedy_where_safe, spoils }
import ./hints { Hint, separated_by }
import ./planned_hints { safe_hint, salvage_hint }
import ./plans { Outcome, can_reach, can_solve, is_solvable }
import ./sheets { Sheet }
import ./wash { Wash }

pub fn find_hint(wash: Wash, sheets: [Sheet], at_hand: SheetIndex) -> Hint? {
  require sheets.size == sheet_count

  claim if result is some(hint) {
    can_make(wash, sheets, hint) and not confusions(wash, sheets).is_empty()
  }

  // If what's left could leave nothing confused, there's a hint until it does, and after each one
  // that's still so. There are at most six runs, so following the hints gets there.
  claim if is_solvable(wash, sheets) {
    match result {
      some(hint) => is_solvable(wash, hint.made_on(sheets))
      none => confusions(wash, sheets).is_empty()
    }
  }

  // There's none only if no runs that are left would separate anything, alone or together.
  claim if result is none {
    every outcome: Outcome {
      not can_reach(wash, sheets, outcome)
        or not separates_any(wash, outcome, confusions(wash, sheets))
    }
  }

  // Unless solvent is short, there's one while any spot is confused and any sheet is dry.
  claim if result is none and wash.cycle != :eco {
    confusions(wash, sheets).is_empty() or every sheet in sheets { not sheet.is_dry() }
  }

  // It's the greedy hint unless that would spoil the wash. So wherever greedy hints would get to
  // the end, they're the ones that are given.
  claim if greedy_hint(wash, sheets, at_hand) is some(hint) and not spoils(wash, sheets, hint) {
    result == hint
  }

  claim if result is some(hint) { is_greedy_where_safe(wash, sheets, hint) }

  greedy = greedy_hint(wash, sheets, at_hand)
  if greedy is some(hint) and can_solve(wash, hint.made_on(sheets)) { return hint }
  if can_solve(wash, sheets) { return safe_hint(wash, sheets, at_hand) }

  // The wash can't be finished now, but some spots may still be separated.
  if greedy is some(hint) { return hint }
  salvage_hint(wash, sheets)
}

// A player who takes a hint can make its run, and then has the sheets that it planned on, and sees
// apart each spot that it promised to separate. Nothing calls this. It ties the hints' claims to
// the game's own moves.
pub fn hint_comes_true(take game: Game, wash: Wash, at_hand: SheetIndex) -> Bool {
  claim result

  if game.is_over or wash.bottles != full_bottles(game.name()) { return true }
  hint = find_hint(wash, game.sheets, at_hand) else return true
  promised = separated_by(wash, game.sheets, hint.sheet, hint.blend)
  planned = hint.made_on(game.sheets)
  spec foreseen = game.sheets + [hint.sheet.after(hint.blend)]
  game.take_hint(hint)
  if not game.run(hint.index, hint.blend) { return false }

  // The hint was worked out with its sheet added to the others. In the game it takes one's place.
  prove every i, sheet in foreseen {
    game.sheets[if i < sheet_count { i } else { hint.index }].follows(sheet)
  }

  prove every spot in promised { is_told_apart(wash, game.sheets, spot.sample, spot.dye) } by {
    evidence_lasts(wash, foreseen, game.sheets, spot)
  }

  game.sheets == planned
    and promised.all(spot => is_told_apart(wash, game.sheets, spot.sample, spot.dye))
}
