const here: Vec2 = vec2(100, 200)
const there: Vec2 = vec2(160, 230)

test "a road runs from well to well, and the road back is the same line" (a: WellId, b: WellId) {
  if a == b { return }
  (out, back) = (between(a, here, b, there), between(b, there, a, here))
  expect (out.point(0) - here).length() < 0.01 and (out.point(1) - there).length() < 0.01
  expect (out.point(0.3) - back.point(0.7)).length() < 0.01
  expect out.length() >= (there - here).length() - 0.01
}

test "the gap to a road is measured from its curve, and from its ends beyond them" {
  bowed = Road { from: vec2(0, 0), to: vec2(100, 0), bow: 6, wiggle: 0 }
  expect abs(bowed.gap_to(vec2(50, 10)).length() - 4) < 0.01
  expect abs(bowed.gap_to(vec2(103, 4)).length() - 5) < 0.01
}
