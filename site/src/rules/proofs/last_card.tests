// The proof is about calls that return, and this checks that they do.
import ../recordings { game_a, game_b }

test "the last card comes true in every gap" {
  (recording, more) = each((game_a, ""), (game_b, "53"), (game_b, "57"))
  start = recording.then(more).played(:until_dawn)
  expect start.cards_to_place() == 1
  for gap in start.circle.gaps() { expect the_last_card_comes_true(start, gap) }
}
