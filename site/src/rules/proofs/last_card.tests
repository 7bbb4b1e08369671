// The proof is about calls that return, and this checks that they do.
import ../recordings { game_a, game_b, moves_of }

test "the last card comes true in every gap" {
  (recording, more) = each((game_a, ""), (game_b, "53"), (game_b, "57"))
  start = Game(1, mode: :until_dawn).after(recording.moves() + moves_of(more))
  expect start.cards_to_place() == 1
  for gap in start.circle.gaps() { expect the_last_card_comes_true(start, gap) }
}
