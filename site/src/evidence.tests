test "the stain can be traced in the blends of a sheet that it's on, in either order" {
  sheets = [
    Sheet { lanes: [:stain], runs: [:wwww, :vvvv] },
    Sheet { lanes: [:stain], runs: [:ssss] },
    Sheet { lanes: [:garment(:scarf)], runs: [:wwvs] },
  ]

  expect can_trace_stain(sheets, [:vvvv]) and can_trace_stain(sheets, [:vvvv, :wwww])
  expect not can_trace_stain(sheets, [:wwvs])

  // Nothing says which spot on one sheet is which on another.
  expect not can_trace_stain(sheets, [:wwww, :ssss])
}
