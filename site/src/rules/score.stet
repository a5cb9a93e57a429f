// How a season went.
import ./game { Entry, opening_float }

// What was in the till at the start, and then at the end of each day.
pub fn till_by_day(ledger: [Entry]) -> List<Int> {
  var tills: List<Int> = [opening_float]
  for day, entry in ledger { tills.push(tills[day] + entry.earned - entry.spent) }
  tills
}

expect till_by_day([Entry { earned: 9, spent: 4 }, Entry { spent: 7 }]) == [10, 15, 8]

pub fn rank(takings: Int, rivals_takings: Int) -> Literal {
  if takings * 10 >= rivals_takings * 11 { return "Hatter by Royal Appointment" }
  if takings >= rivals_takings { return "Master Milliner" }
  if takings * 10 >= rivals_takings * 8 { return "Talk of the Town" }
  if takings * 10 >= rivals_takings * 6 { return "Promising Apprentice" }
  "A Little Woolly"
}

expect rank(220, 200) == "Hatter by Royal Appointment"
expect rank(219, 200) == "Master Milliner"
expect rank(200, 200) == "Master Milliner"
expect rank(199, 200) == "Talk of the Town"
expect rank(160, 200) == "Talk of the Town"
expect rank(159, 200) == "Promising Apprentice"
expect rank(120, 200) == "Promising Apprentice"
expect rank(119, 200) == "A Little Woolly"
