fn may(day: Int) -> Date { Date.of(2027, 5, day) else panic("May has that day") }

test "a permit covers both ends of each span, and nothing between spans" {
  permit: List<Span> = [Span { first: may(8), last: may(8) }, Span { first: may(3), last: may(5) }]
  scene = Scene { name: "Pier", suits: [0, 2], permit }
  day = each(1..=10)
  weather = each(0..3)
  expect scene.allows(may(day), weather) == (day is 3 | 4 | 5 | 8 and weather != 1)
}

test "a scene that needs no permit may be shot on any day" {
  expect Scene { name: "Kitchen", suits: [0], permit: none }.allows(may(each(1..=31)), 0)
}
