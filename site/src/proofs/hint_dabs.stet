part of hint_dabs

// A dry sheet with the stain can separate any such spot that's dabbed on it.
proof fn dry_paper_separates(wash: Wash, sheets: [Sheet], sheet: Sheet, spot: Confusion) {
  require sheets.size == sheet_count
  require confusions(wash, sheets).has(spot) and can_separate(wash, sheets, spot)

  claim if sheet.is_dry() and sheet.lanes.has(:stain) and sheet.lanes.has(spot.sample) {
    any blend: Blend { separated_by(wash, sheets, sheet, blend).has(spot) }
  }

  if sheet.is_dry()
      and sheet.lanes.has(:stain)
      and sheet.lanes.has(spot.sample)
      and Blend.all.first_where(
        blend => has_solvent(wash, sheets, blend) and stands_apart(spot.dye, wash.stain, [blend])
      ) is some(blend) {
    prove stands_apart_between(spot.dye, wash.stain, sheet.after(blend), sheet.after(blend))
  }
}

// If there are no such spots, no dry sheet separates anything, since it would share just its one
// blend with any other sheet.
pub proof fn dry_paper_is_no_use(wash: Wash, sheets: [Sheet]) {
  require sheets.size == sheet_count
  require every spot in confusions(wash, sheets) { not can_separate(wash, sheets, spot) }

  claim every dabbed: Sheet {
    every blend: Blend {
      not dabbed.is_dry() or separated_by(wash, sheets, dabbed, blend).is_empty()
    }
  }

  prove every dabbed: Sheet {
    every blend: Blend {
      not dabbed.is_dry() or separated_by(wash, sheets, dabbed, blend).is_empty()
    }
  } by {
    if dabbed.is_dry() and separated_by(wash, sheets, dabbed, blend).first() is some(spot) {
      prove separated_by(wash, sheets, dabbed, blend).has(spot)
      prove not is_told_apart(wash, sheets, spot.sample, spot.dye)
      prove stands_apart(spot.dye, wash.stain, [blend])
    }
  }
}
