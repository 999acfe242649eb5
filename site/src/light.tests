fn ends(span: Span) -> (F64, F64) {
  (F64(span.left) / F64(span.per), F64(span.right) / F64(span.per))
}

test "halfway to the wall, a shadow is twice as wide and twice as far from the lamp" {
  desk = Desk { x: 600, depth: 200 }
  expect ends(cast(Hook { x: 500, depth: 400 }, desk)) == (656.0, 744.0)
  expect ends(cast(Hook { x: 700, depth: 400 }, desk)) == (456.0, 544.0)
}

test "a quarter of the way from the wall, a shadow is a third wider" {
  span = cast(Hook { x: 300, depth: 400 }, Desk { x: 622, depth: 100 })
  expect ends(span).0 == 700.0 and ends(span).1.is_near(758.667, 0.001)
}

test "spans that only meet at an end touch, but don't overlap" {
  first = Span { left: 0, right: 10, per: 3 }
  meeting = Span { left: 20, right: 60, per: 6 }
  expect first.touches(meeting) and meeting.touches(first)
  expect not first.overlaps(meeting) and not meeting.overlaps(first)
  expect first.overlaps(Span { left: 19, right: 60, per: 6 })
  expect not first.touches(Span { left: 21, right: 60, per: 6 })
}

test "a span overlaps one that's inside it" {
  (outer, inner) = (Span { left: 0, right: 10 }, Span { left: 8, right: 9, per: 2 })
  expect outer.overlaps(inner) and inner.overlaps(outer)
}
