// The proof rules out `differed`. These check that it isn't only because a game is given up early.
import ../recordings { careless_game, game_a, game_b, moves_of, place_of }

test "a preview is followed for all seven beats, or to the game's end" {
  (played, outcome) = each((12, Outcome.all_came_true), (16, Outcome.ended_as_shown))
  (start, rest) = (careless_game.first(played).played(:endless), careless_game.moves[played..])
  expect follow_preview(start, rest, is_aimed: each(false, true)) == outcome
}

test "the card in hand is a later card only if the preview wasn't aimed" {
  makes_a_run = place_of("27")
  expect follow_preview(Game(1), [makes_a_run], is_aimed: false) == :later_card_left
  expect follow_preview(Game(1), [makes_a_run], is_aimed: true) == :no_legal_move_given
}

test "a preview is followed through the closing beats, unless the last card fills the circle" {
  (recording, last, outcome) =
    each((game_a, "54", Outcome.all_came_true), (game_b, "53 53", Outcome.ended_as_shown))
  start = recording.played(:until_dawn)
  expect follow_preview(start, moves_of(last), is_aimed: true) == outcome
}
