// The figures and captions round the paper.
import ./blends { Blend }
import ./dyes { farthest_distance }
import ./layout { Point, Pose }

pub data Label { text: Text, center: Point }

pub fn ruler(first_pleat: Pose) -> List<Label> {
  List.filled_by(farthest_distance + 2, distance => {
    edge = first_pleat.point(F64(distance), first_pleat.margin)
    text = if distance > farthest_distance { "cm" } else { "{distance}" }
    Label { text, center: Point { ..edge, x: edge.x - 15.0 } }
  })
}

pub fn axes(square: Pose) -> List<Label> {
  var labels = List<Label>()
  for distance in 2..=farthest_distance by 2 {
    labels.push(Label { text: "{distance}", center: square.point(F64(distance), -0.75) })
    labels.push(Label { text: "{distance}", center: square.point(-0.75, F64(distance)) })
  }

  labels
}

// Says which blend carried the dyes which way on a turned sheet, as headings with their recipes.
pub fn legend(runs: [Blend]) -> List<(Text, Text)> {
  [("→ First run, across", runs[0].recipe()), ("↑ Second run, up", runs[1].recipe())]
}
