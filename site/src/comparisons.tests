// Only spirit pulls differently on Rhubarbin and Flamingine.
test "a blend that parts a dye alone is paired with itself, on any two sheets" {
  pairs = parting_pairs(:rhubarbin, [:flamingine, :duskol])
  expect pairs.all(pair => pair.0 == pair.1)
  expect pairs.map(pair => pair.0) == [:wwvs, :vvvs, :wwss, :wvss, :vvss, :wsss, :vsss, :ssss]
  expect comparisons_for(:rhubarbin, [:flamingine, :duskol]).size == 9 * pairs.size
}

// Vinegar parts Flamingine from Prawnol, and spirit parts it from Rhubarbin.
test "two blends are paired if neither would do alone" {
  pairs = parting_pairs(:flamingine, [:prawnol, :rhubarbin])
  expect pairs.has((:vvvv, :ssss)) and not pairs.has((:ssss, :vvvv))
  expect not pairs.has((:vvvv, :vvvv)) and not pairs.has((:ssss, :ssss))
  expect pairs.has((:vvvs, :vvvs)) and not pairs.has((:vvvv, :vvvs))
}
