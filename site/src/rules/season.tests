test "a season's number decides it" {
  expect Season(12) == Season(12)
  expect Season(12).days != Season(13).days
}

test "every season has five different parties, and a queue that fits the shop" (
  number: SeasonNumber,
) {
  days = Season(number).days
  expect days.map(day => day.visitors.size) == [4, 4, 4, 4, 5, 5, 5, 6, 5, 6, 6, 6, 7, 6, 7]
  expect Set.of(days.filter_map(day => day.party)).size == 5
  for day in days {
    expect day.offers.size == 4 and day.offers.all(hat => hat.size >= 2)
    expect Folk.all.all(folk => day.party == folk or day.visitors.count(it => it == folk) <= 2)
    if day.party is some(host) { expect day.visitors.count(folk => folk == host) >= 3 }
  }
}

expect day_name(2, 1) == "tomorrow"
expect day_name(4, 1) == "on Fri 5"
expect day_name(6, 1) == "on Tue 7"
expect day_name(10, 4) == "on Mon 11"
expect day_name(15, 14) == "after the season"
