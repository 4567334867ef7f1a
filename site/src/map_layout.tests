fn listed(id: Str, altitude: Int, position: Int) -> ListedArea {
  ListedArea { id, area: Area { name: id, altitude, position, is_village: false } }
}

test "areas are drawn by their altitude and their position" {
  points =
    place_areas([listed("foot", 1_000, 0), listed("mid", 1_500, 50), listed("top", 3_000, 100)])
  expect points.get("foot") == Point { x: 66.0, y: 476.0 }
  expect points.get("mid") == Point { x: 400.0, y: 378.0 }
  expect points.get("top") == Point { x: 734.0, y: 84.0 }
}

test "a resort that's all at one altitude is drawn along the foot of the map" {
  expect place_areas([listed("only", 1_000, 50)]).get("only") == Point { x: 400.0, y: 476.0 }
}
