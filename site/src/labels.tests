const frame = Area { left: 0.0, top: 0.0, right: 255.0, bottom: 255.0 }

test "two dots in one place get a name on each side" {
  twin = Dot { x: 120.0, y: 120.0, name: "Twin" }
  expect place([twin, twin], frame) is [some(first), some(second)]
    and first.left > 120.0
    and second.right < 120.0
}

test "no name covers another, or leaves the frame" (spots: List<(u8, u8)>) {
  dots = spots.map(((x, y)) => Dot { x: F64(x), y: F64(y), name: "Cycloidal" })
  areas = place(dots, frame).filter_map(area => area)
  for i, area in areas {
    expect frame.contains(area) and not areas[..i].any(other => other.overlaps(area))
  }
}
