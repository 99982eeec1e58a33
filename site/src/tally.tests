fn verdict_on(made: Size, delivered: Size, turned_away: Size = 0, waiting: Size = 0) -> Str {
  start = Reading { asked: waiting, out: waiting }
  asked = waiting + made + turned_away
  end = Reading { asked, delivered, turned_away, out: waiting + made - delivered }
  Tally.between(start, end).verdict().label
}

test "the verdict is the first that fits" {
  expect verdict_on(100, 100, turned_away: 1) == "Turning parcels away"
  expect verdict_on(5, 0, turned_away: 1) == "Turning parcels away"
  expect verdict_on(1, 0) == "Nothing is arriving"
  expect verdict_on(0, 0, waiting: 1) == "Nothing is arriving"
  expect verdict_on(0, 0) == "Nothing to carry"
  expect verdict_on(100, 89) == "Piles are growing"
  expect verdict_on(100, 90) == "Keeping up"
  expect verdict_on(0, 1, waiting: 50) == "Keeping up"
}
