import ../rules/potato { Potato }

test "a potato is drawn in the shape that it tumbles with" {
  shape = Potato(each(0..41)).shape
  for point in outline_of(shape) {
    gap = shape.map(lump => point.distance_to(lump.center) - lump.radius).min() else 99.0
    expect gap.abs() < 1.0
  }
}
