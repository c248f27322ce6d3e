import ./layout { Layout }

fn places_of(text: Str, labels: [Label]) -> List<(F64, F64)> {
  labels
    .filter(label => label.text == text)
    .map(label => (label.center.x.round(), label.center.y.round()))
}

// The page tests find a spot of 8 cm at these same places.
test "each figure is level with the spots that went that far" {
  expect places_of("8", ruler(Layout.wide.pleat(0))) == [(75.0, 168.0)]
  expect places_of("8", axes(Layout.wide.square(0))) == [(201.0, 241.0), (52.0, 92.0)]
}

expect legend([:wwww, :ssss])
  == [("→ First run, across", "pure water"), ("↑ Second run, up", "pure spirit")]
