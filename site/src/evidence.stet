// What the sheets have shown so far, as a careful player would read them.
import ./blends { Blend }
import ./sheets { Sheet }

// Whether one sheet has had the stain in all of these blends, so that its spots can be traced.
pub fn can_trace_stain(sheets: [Sheet], blends: [Blend]) -> Bool {
  sheets.any(
    sheet => sheet.lanes.has(:stain)
      and not sheet.is_dry()
      and blends.all(blend => sheet.runs.has(blend))
  )
}
