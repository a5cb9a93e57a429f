const parade: List<Day> = [
  Day { visitors: [:giant] },
  Day { visitors: [:giant, :troll] },
  Day { visitors: [:human] },
  Day { visitors: [:troll] },
]

test "each wool meets different visitors in the same forecast" {
  expect best_route(7, :lambswool, 0, parade).map(stop => (stop.day, stop.size))
    == [(0, 7), (1, 6), (2, 5)]
  expect best_route(7, :cashmere, 0, parade).map(stop => (stop.day, stop.size)) == [(0, 7), (3, 6)]
  expect best_route(7, :cashmere, 1, parade).map(stop => (stop.day, stop.size)) == [(1, 7)]
}

test "a hat is washed down to size if there's time, and it's worth the soap" {
  var days = List.filled(3, Day { visitors: [] })
  days.push(Day { visitors: [:gnome] })
  expect best_route(4, :merino, 0, days)
    == [Stop { day: 1, size: 4, gain: -1 }, Stop { day: 3, size: 3, gain: 5 }]
  expect best_route(5, :merino, 0, days).is_empty()
  expect best_route(6, :lambswool, 0, days).is_empty()
  expect best_route(2, :lambswool, 0, days).is_empty()
}

test "a hat is held back for a party" {
  days: List<Day> = [Day { visitors: [:fox] }, Day { visitors: [:fox], party: :fox }]
  expect best_route(4, :merino, 0, days) == [Stop { day: 1, size: 4, gain: 10 }]
}
