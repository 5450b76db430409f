import ./shoot_file
import ./testing/samples { may }

test "a permit covers both ends of each span, and nothing between spans" {
  permit: List<Span> = [Span { first: may(8), last: may(8) }, Span { first: may(3), last: may(5) }]
  scene = Scene { name: "Pier", suits: [0, 2], permit }
  day = each(1..=10)
  weather = each(0..3)
  expect scene.allows(may(day), weather) == (day is 3 | 4 | 5 | 8 and weather != 1)
}

test "a scene that needs no permit may be shot on any day" {
  expect Scene { name: "Kitchen", suits: [0], permit: none }.allows(may(each(1..=31)), 0)
}

test "a scene runs out after the last shooting day that its permit covers" {
  (needs, mornings_left) = each(
    ("sun | 2027-05-03", 1),
    ("sun | 2027-05-04", 2),
    ("sun | 2027-05-07 2027-05-03", 3),
    ("sun | 2027-05-03..2027-05-06", 2),  // A spare day and a day off don't count.
    ("sun | 2027-05-03 2027-05-08..9999-12-31", 1),
    ("sun | 2027-05-01 2027-05-05", 0),
    ("snow | 2027-05-07", 3),  // Nor does the weather.
    ("snow", 3),
  )
  shoot = shoot_file.parse("""
    weather sun snow
    day 2027-05-07 sun 100%
    day 2027-05-03 sun 100%
    day 2027-05-04 sun 100%
    spare 2027-05-05 sun 100%
    scene Pier | {needs}
    """)
  day = each(0..3)
  expect shoot.has_run_out(0, day) == (day >= mornings_left)
}
