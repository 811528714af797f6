fn is_near(a: F64, b: F64) -> Bool { (a - b).abs() < 1e-6 }

test "a shape has the same area whichever way its corners were listed" {
  expect Shape.box(0, 0, 4, 3).area() == 12 and Shape.box(4, 0, 0, 3).area() == 12
}

test "a cut and its opposite share out the whole shape" (angle: u8, reach: i8) {
  shape = Shape.regular(point(5, 5), 60, 5)
  cut = Cut { normal: direction(F64(angle)), reach: F64(reach) }
  expect is_near(shape.cut(cut).area() + shape.cut(cut.opposite()).area(), shape.area())
}

test "shapes can be trimmed to each other, and quartered" {
  expect Shape.box(0, 0, 4, 4).within(Shape.box(3, 2, 9, 9)).area() == 2
  expect Shape.box(0, 0, 4, 6).quarters().map(quarter => quarter.area()) == [6, 6, 6, 6]
}

test "a path is respaced evenly around its corners" {
  expect respaced([point(0, 0), point(3, 0), point(3, 5)], 4)
    == [point(0, 0), point(3, 1), point(3, 5)]
}

test "a row keeps its width around a bend, and its tiles meet without overlapping" {
  row = row_along([point(0, 0), point(10, 0), point(10, 10)], 4)
  expect row.size == 2 and is_near(row[0].area(), 40) and is_near(row[1].area(), 40)
  expect is_near(row[0].within(row[1]).area(), 0)
}
