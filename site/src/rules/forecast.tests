import ./helpers { circle_of }

fn runs_coming(circle: Circle) -> List<Text> {
  forecast(circle).flat_map(beat => beat.runs.map(run => "{run.name()} in {beat.number}"))
}

fn offers_for(rank: Int, rows: [Str]) -> List<Text> {
  offers(circle_of(rows), Card { rank, suit: :flames })
    .map(offer => "{offer.place.ring}/{offer.place.spoke}: {offer.label()} in {offer.beat.number}")
}

// In three beats these step 3, -3 and 6 spokes, which brings them all to spoke 3.
const meeting_in_three: List<Str> = ["2m", ". . . . . . 3m", ". . . . 4m"]

test "a run is seen some beats before it lines up" {
  circle = circle_of(meeting_in_three)
  expect runs_coming(circle) == ["2-3-4 in 3"]
  expect forecast(circle).map(beat => beat.gaps_left) == [17, 16, 18, 17, 16, 15, 14]
  expect departure(forecast(circle), Place { ring: 1, spoke: 6 })?.number == 3
}

test "a card that has left can't be in a later run" {
  // The second 2 and 4 would meet the same 3 in five beats.
  expect runs_coming(circle_of([". . . 2m", ". . . . . . 3m", ". . . . . 4m"])) == ["2-3-4 in 5"]
  expect runs_coming(circle_of(["2m . . 2m", ". . . . . . 3m", ". . . . 4m 4m"])) == ["2-3-4 in 3"]
}

test "a run is out of reach if the gaps run out first" {
  crowded = ["2m 7m 7m 7m 7m 7m 7m", "7m 7m 7m 7m 7m 7m 3m", "7m 7m 7m 7m 4m"]
  beats = forecast(circle_of(crowded))
  expect beats[..3].map(beat => (beat.gaps_left, beat.is_in_reach))
    == [(1, true), (0, true), (0, false)]
  expect beats[2].points() == 60 and points_in_reach(beats) == 0
}

test "a run on the very beat that takes the last gap is in reach, and the game goes on" {
  crowded = ["2m 7m 7m 7m 7m 7m 7m", "7m 7m 7m 7m 7m 7m 3m", "7m 7m 7m . 4m"]
  beats = forecast(circle_of(crowded))
  expect beats.map(beat => beat.gaps_left) == [2, 1, 3, 2, 1, 0, 0]
  expect beats.count(beat => beat.is_in_reach) == 6 and points_in_reach(beats) == 60
}

test "only the gap that completes a run is offered" {
  expect offers_for(4, ["2m", ". . . . . . 3m", ""]) == ["2/4: +30 in 3"]
  expect offers_for(6, ["2m", ". . . . . . 3m", ""]) == []
}

test "an offer counts the points of the run that it would break up" {
  expect offers_for(4, ["2m . . . 2m", ". . . . . . 3m", ". . . . 4m"]) == ["2/3: −30 in 1"]
}

test "a run that the gaps wouldn't last for is in reach if the stock runs out first" {
  crowded = circle_of(["2m 7m 7m 7m 7m 7m 7m", "7m 7m 7m 7m 7m 7m 3m", "7m 7m 7m 7m 4m"])
  one_card = forecast(crowded, to_dawn: 7)
  expect one_card.map(beat => beat.gaps_left) == [1, 1, 4, 4, 4, 4, 4]
  expect one_card.count(beat => beat.is_closing) == 6 and points_in_reach(one_card) == 60

  two_cards = forecast(crowded, to_dawn: 8)
  expect two_cards.count(beat => beat.is_closing) == 0 and points_in_reach(two_cards) == 0
}

test "no beat comes after the last closing one" {
  beats = forecast(circle_of(meeting_in_three), to_dawn: 4)
  expect beats.filter(beat => beat.is_in_reach).map(beat => beat.gaps_left) == [18, 18, 21, 21]
  expect beats.all(beat => beat.is_closing == beat.is_in_reach)
}
