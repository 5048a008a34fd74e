test "a distance along a route goes round its corners" {
  origin = Point { x: 0.0, y: 0.0 }
  route = Route { points: [origin, origin.shifted(40.0, 0.0), origin.shifted(40.0, 20.0)] }
  expect route.length() == 60.0
  expect route.point_at(50.0) == Point { x: 40.0, y: 10.0 }
  expect route.point_at(-5.0) == origin and route.point_at(99.0) == route.tip()
  expect route.line_path() == "M0.0 0.0 L32.0 0.0 Q40.0 0.0 40.0 8.0 L40.0 16.0"
  expect route.head_path() == "M40.0 20.0 L44.0 12.0 L36.0 12.0 Z"
}

test "an area grows on every side, and two are joined by the box round them" {
  wide = Area { center: Point { x: 10.0, y: 5.0 }, width: 20.0, height: 10.0 }
  tall = Area { center: Point { x: 35.0, y: 0.0 }, width: 10.0, height: 30.0 }
  expect wide.grown(3.0) == Area { ..wide, width: 26.0, height: 16.0 }
  expect wide.joined(tall) == Area { center: Point { x: 20.0, y: 0.0 }, width: 40.0, height: 30.0 }
}
