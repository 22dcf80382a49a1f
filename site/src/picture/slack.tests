import ../drawing/sample { sample }
import ../geometry/curve { coordinates }
import ./cord { cords_of }

test "slack strands meet the plaits at both ends, each in its own color" {
  layout = Layout.of(sample(:wide))
  for span in 1..layout.spines.size {
    strands = slack_strands(layout, span, layout.spines[span])
    for index, cord in cords_of(layout, span) {
      expect strands[index].leash == cord.leash
      expect strands[index].path.starts_with("M{coordinates(cord.curve.point_at(0.0))}")
      expect strands[index].path.ends_with(coordinates(cord.curve.point_at(cord.curve.end_place())))
    }
  }
}
