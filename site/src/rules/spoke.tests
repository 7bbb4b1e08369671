// Shows what's left of a line such as "34.5", where a dot is a gap.
fn after_clearing(ranks: Str) -> Text {
  var line = List<Card?>()
  for digit in ranks.bytes {
    line.push(digit.to_digit(10).map(rank => Card { rank, suit: :moons }))
  }

  cleared = runs_to_clear(line)
  var left = ""
  for ring, digit in ranks.bytes {
    left.push(if cleared.any(span => span.has(ring)) { '.' } else { digit })
  }

  left
}

test "three or more ranks in a row leave, counting up or down" {
  expect after_clearing("345") == "..."
  expect after_clearing("1765") == "1..."
  expect after_clearing("234567") == "......"
}

test "anything else stays" {
  ranks = each("", "...", "34.", "3.45", "343", "444", "135", "671", "354")
  expect after_clearing(ranks) == ranks
}

test "the longer run takes a shared card, wherever it lies" {
  expect after_clearing("345432") == "34...."
  expect after_clearing("234543") == "....43"
}

test "a tie goes to the run nearer the lamp" {
  expect after_clearing("34543") == "...43"
  expect after_clearing("754345") == "7...45"
}

test "two runs that share no card both leave" {
  expect after_clearing("123765") == "......"
  expect after_clearing("123234") == "......"
}
