test "ranges allow just the numbers that their limits do" (
  limits: List<(Relation, Fixed)>,
  other: Fixed,
  nudge: i8,
) {
  bounds =
    limits.first_items(2).map(((relation, at)) => Bound { relation, source: :constant(:small(at)) })
  ranges = try Ranges.of(bounds)
  var numbers: List<Fixed> = [other]
  for (_, at) in limits.first_items(2) {
    if at.plus(Fixed { units: nudge % 2, places: other.places }) is some(near) {
      numbers.push(near)
    }

    numbers.push(Fixed { units: at.units / 10, places: max(at.places - 1, 0) })
  }

  for number in numbers {
    expect ranges.has(number)
      == limits.first_items(2).all(((relation, at)) => relation.allows(number.compare(at)))
  }
}
