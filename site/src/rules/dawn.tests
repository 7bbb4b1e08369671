import ./game { Game }
import ./recordings { game_a, game_b }

test "Until dawn has the deal's usual opening and first 84 cards, and no more" {
  deal = each(1, 2, 999_999)
  (dawn, endless) = (Game(deal, mode: :until_dawn), Game(deal))
  expect dawn.circle == endless.circle and dawn.circle.card_count() == 6
  expect dawn.cards_to_place() == 84 and endless.cards_to_place() is none
  for ahead in 0..84 { expect dawn.card(ahead) == endless.card(ahead) }
  expect dawn.card(84) is none and endless.card(84) is not none
}

test "six closing beats follow the last card, and no card can be placed in them" {
  var game = game_a.then("54").played(:until_dawn), scores = List<Int>()
  while game.is_closing() {
    expect not game.is_over() and game.result_at_dawn() is none
    expect not game.play(game.circle.gaps()[0])
    game.dance()
    scores.push(game.score)
  }

  expect scores == [1330, 1390, 1470, 1470, 1470, 1500]
  expect game.is_over() and not game.play(game.circle.gaps()[0])
  expect (game.circle.runs_cleared, game.cards_cleared, game.beats()) == (24, 80, 90)
}

test "a game comes out with 10 cards left, and not with 11" {
  (last, cards_left, score, comes_out) = each(
    ("54", 10, 1500, true),
    ("53", 10, 1590, true),
    ("12", 11, 1540, false),
    ("22", 13, 1470, false),
  )
  reached = game_a.then(last).played(:until_dawn).after_closing().result_at_dawn()
  expect reached == Result { cards_left, score } and reached?.comes_out() == comes_out
}

test "a last card that fills the circle has no closing beats, and no result" {
  game = game_b.then("53 53").played(:until_dawn)
  expect game.is_over() and game.after_closing() == game and game.result_at_dawn() is none
  expect (game.circle.card_count(), game.score) == (35, 740)
}

test "a closing beat can open a ring" {
  game = game_b.then("57 43").played(:until_dawn)
  expect [1, 2, 3].map(beats => game.after_closing(beats: beats).has_just_widened)
    == [false, true, false]
  expect game.after_closing().result_at_dawn() == Result { cards_left: 29, score: 830 }
}

test "Endless goes on past the 84th card, with no closing beats" {
  game = game_a.then("54").played(:endless)
  expect game.after_closing() == game and not game.is_over()
  expect game.card()?.name() == "7 of lotuses"
}
