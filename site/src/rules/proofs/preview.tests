// The proof rules out `differed`. These check that it isn't only because a game is given up early.
import ../recordings { game_a, game_b, moves_of }

// Always filling the first gap ends deal 1 after 21 beats.
fn careless_moves() -> List<Place> {
  var game = Game(1)
  while game.circle.gaps().first() is some(gap) { expect game.play(gap) }
  game.moves
}

test "a preview is followed for all seven beats, or to the game's end" {
  (played, outcome) = each((12, Outcome.all_came_true), (16, Outcome.ended_as_shown))
  moves = careless_moves()
  start = Game(1).after(moves[..played])
  expect follow_preview(start, moves[played..], is_aimed: each(false, true)) == outcome
}

test "the card in hand is a later card only if the preview wasn't aimed" {
  makes_a_run = Place { ring: 1, spoke: 6 }
  expect follow_preview(Game(1), [makes_a_run], is_aimed: false) == :later_card_left
  expect follow_preview(Game(1), [makes_a_run], is_aimed: true) == :no_legal_move_given
}

test "a preview is followed through the closing beats, unless the last card fills the circle" {
  (recording, last, outcome) =
    each((game_a, "54", Outcome.all_came_true), (game_b, "53 53", Outcome.ended_as_shown))
  start = Game(1, mode: :until_dawn).after(recording.moves())
  expect follow_preview(start, moves_of(last), is_aimed: true) == outcome
}
