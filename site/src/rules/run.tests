import ./helpers { rings_of }

fn points_on(rows: [Str]) -> Int { points_for(runs_on(rings_of(rows))) }

test "a longer run scores more" {
  expect points_on(["1f", "2m", "4m"]) == 0
  expect points_on(["1f", "2m", "3m"]) == 30
  expect points_on(["1f", "2m", "3m", "4m"]) == 80
  expect points_on(["1f", "2m", "3m", "4m", "5m"]) == 150
  expect points_on(["1f", "2m", "3m", "4m", "5m", "6m"]) == 240
}

test "a run in one suit scores double" {
  expect points_on(["3f", "2f", "1f", "7m"]) == 60
  expect points_on(["3f", "2f", "1m"]) == 30
}

test "runs on one beat are multiplied by how many they are" {
  expect points_on(["1f 5m", "2m 6m", "3m 7m"]) == (30 + 60) * 2
  expect points_on(["1f 5f . 4m", "2m 6m . 3f", "3m 7m . 2m"]) == (30 + 30 + 30) * 3
}

test "a run knows its spoke, its rings and its cards" {
  [run] = runs_on(rings_of([". . 7m", ". . 4m", ". . 3f", ". . 2m"])) else panic("expected one run")
  expect (run.spoke, run.span, run.name()) == (2, Span { from: 1, to: 4 }, "4-3-2")
  names = [0, 1, 2, 3].map(ring => card_in_a_run(Place { ring, spoke: 2 }, [run])?.name() else "")
  expect names == ["", "4 of moons", "3 of flames", "2 of moons"]
}

test "two runs on one spoke are each listed once, with their own cards" {
  runs = runs_on(rings_of(["1f", "2f", "3f", "7m", "6f", "5m"]))
  expect runs.map(run => (run.span.from, run.name())) == [(0, "1-2-3"), (3, "7-6-5")]
  expect points_for(runs) == (60 + 30) * 2
}

test "a run that loses a shared card scores nothing, even if it's worth more" {
  expect points_on(["3m", "4m", "5f", "4f", "3f"]) == 30
  expect points_on(["3f", "4f", "5f", "4m", "3m", "2m"]) == 80
}
