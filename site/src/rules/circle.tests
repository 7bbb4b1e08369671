import ./helpers { rings_of }

fn circle_after(runs_cleared: Int, rows: [Str]) -> Circle {
  Circle { rings: rings_of(rows), runs_cleared }
}

test "each ring steps at its own pace" {
  var circle = circle_after(20, ["1m", "1m", "1m", "1m", "1m", "1m"])
  expect circle.step().is_empty()
  expect circle.rings.map(ring => ring.find_where(card => card is not none) else -1)
    == [1, 6, 2, 5, 3, 4]
}

test "cards leave when they line up after the turn, and not before it" {
  var circle = circle_after(0, [". 3m . 5f", "7f . . 4m", "5f . . 3m"])
  expect circle.step().map(run => (run.spoke, run.name())) == [(2, "3-4-5")]
  expect circle.rings == rings_of([". . . . 5f", ". . . . . . 7f", ". . . . . 3m"])
  expect circle.gaps().size == 18
}

test "the 3rd, 10th and 20th runs each add an empty ring, and no others do" {
  (before, rings_before, rings_after) =
    each((1, 3, 3), (2, 3, 4), (8, 4, 4), (9, 4, 5), (18, 5, 5), (19, 5, 6), (99, 6, 6))
  var rows: List<Str> = [". 3m", ". . . 4m", "5f"]
  rows.grow_by(rings_before - 3, "")
  var circle = circle_after(before, rows)
  expect circle.step().size == 1
  expect circle.rings.size == rings_after and circle.gaps().size == rings_after * 7
}

test "a place on a ring that hasn't opened isn't a gap" {
  expect Circle().is_gap(Place { ring: 2, spoke: 6 })
  expect not Circle().is_gap(Place { ring: 3, spoke: 0 })
}
