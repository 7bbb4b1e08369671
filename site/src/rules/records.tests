test "fewer cards make a record whatever the score, and a higher score breaks a tie" {
  var records = Records()
  for (cards_left, score, is_new) in [
    (11, 1540, true), (10, 1500, true), (10, 1500, false), (10, 1590, true), (13, 9000, false),
  ] {
    expect enter(edit records, 1, Result { cards_left, score }) == is_new
  }

  expect records.get(1) == Result { cards_left: 10, score: 1590 }
}

test "a deal that has come out counts once, and one that was lost doesn't count" {
  var records = Records()
  expect deals_come_out(records) == 0
  for (deal, cards_left) in [(1, 10), (1, 4), (2, 11), (3, 0)] {
    expect enter(edit records, deal, Result { cards_left, score: 900 })
  }

  expect deals_come_out(records) == 2
}
