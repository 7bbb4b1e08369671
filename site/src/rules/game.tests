import ./forecast { carried, circle_after, departure }
import ./model { Model }
import ./recordings {
  four_at_once, game_a, game_b, longer_rival, place_of, run_of_six, tied_rivals,
}
import ./run { is_in_a_run }

// Takes an offered gap when there is one, so that games go on long enough to widen.
fn choose_gap(game: Game, choice: Int) -> Place {
  best = game.glows().max_by(offer => offer.gain)
  gaps = game.circle.gaps()
  best?.place else gaps[choice % gaps.size]
}

// Every position of a game, from the deal to the end.
fn whole_game(deal: Deal) -> List<Game> {
  var game = Game(deal)
  var positions: List<Game> = [game]
  while not game.is_over() {
    expect game.play(choose_gap(game, game.moves.size * 11 + deal))
    positions.push(game)
  }

  positions
}

test "a deal opens with six cards, no run on its way, and one for the first card to make" (
  deal: Deal,
) {
  game = Game(deal)
  expect game.circle.gaps().size == 15
  expect game.preview(none).all(beat => beat.runs.is_empty())
  expect game.preview(choose_gap(game, 0)).any(beat => not beat.runs.is_empty())
}

test "a card can't go on another, or on a ring that hasn't opened" {
  var game = Game(1)
  taken =
    game.circle.places().first_where(place => not game.circle.is_gap(place)) else panic("no cards")
  expect not game.play(taken)
  expect not game.play(place_of("41"))
  expect game == Game(1)
}

test "a game ends full, with every card either on the rings or cleared" {
  positions = whole_game(each(1..=6))
  end = positions[positions.size - 1]
  cleared = positions.sum(game => game.last_runs.sum(run => run.cards.size))
  expect 6 + end.moves.size == end.circle.rings.size * 7 + cleared
  expect end.preview(none).all(beat => not beat.is_in_reach)
  expect Game(end.deal).after(end.moves) == end
}

test "these games reach the widest circle" {
  expect any deal in 1..=6 { whole_game(deal).any(game => game.circle.rings.size == 6) }
}

test "every beat of a preview comes true, until a card that's placed later joins a run" {
  positions = whole_game(each(1..=6))
  moves = positions[positions.size - 1].moves
  for start, aim in moves {
    var later_cards = List<Place>()
    for beat in positions[start].preview(aim) {
      expect beat.is_in_reach == (start + beat.number < positions.size)
      actual = positions.get(start + beat.number) else continue
      if beat.number > 1 { later_cards.push(moves[start + beat.number - 1]) }
      later_cards = later_cards.map(place => carried(place, 1))
      if later_cards.any(place => is_in_a_run(place, actual.last_runs)) { break }

      expect actual.last_runs == beat.runs
      expect actual.circle.gaps().size == beat.gaps_left
    }
  }
}

test "no run lies beyond the preview's seven beats" {
  for game in whole_game(each(1..=2)) {
    expect forecast(circle_after(game.circle, 7)).all(beat => beat.runs.is_empty())
  }
}

test "a game matches the model on every beat, whether it's played well or carelessly" {
  var game = Game(each(1..=10)), model = Model.of(game)
  is_careless = each(false, true)
  while game.circle.gaps().first() is some(first_gap) {
    move = if is_careless { first_gap } else { choose_gap(game, game.score + game.moves.size) }
    model.play(game.card(), move)
    expect game.play(move) and game.score == model.score
    expect game.circle.gaps().size == model.gaps()
    for place in game.circle.places() {
      expect game.circle.card_at(place) == model.seats.get(model.seat(place.ring, place.spoke))
    }
  }
}

test "the next card's gaps are just those where it would go on to make a run in time" {
  for game in whole_game(1) {
    aim = game.circle.gaps().first() else continue
    next = game.after([aim])
    marked = game.follow_ups(aim).sorted_by(place => (place.ring, place.spoke))
    expect marked == game.circle.gaps()[1..].filter(place => {
      landed = carried(place, 1)
      departure(next.preview(landed), landed)?.is_in_reach else false
    })
  }
}

test "the glowing gaps and the countdowns match the model, through rare beats and on to the end" {
  set_time_limit(120s)
  recording = each(tied_rivals, longer_rival, four_at_once, run_of_six)
  moves = recording.moves
  var game = Game(recording.deal), model = Model.of(game)
  while game.circle.gaps().first() is some(first_gap) {
    beats = game.preview(none)
    var glowing = List<(Place, Int, Bool, Int)>()
    for place in game.circle.places() {
      untouched = model.prospect(place, none)
      expect departure(beats, place)?.number == untouched.leaves_on
      if not game.circle.is_gap(place) { continue }
      tried = model.prospect(place, game.card())
      beat = tried.leaves_on else continue
      glowing.push((place, beat, tried.is_in_time, tried.points - untouched.points))
    }

    expect game.glows().map(it => (it.place, it.beat.number, it.beat.is_in_reach, it.gain))
      == glowing

    move = moves.get(game.moves.size) else first_gap
    model.play(game.card(), move)
    expect game.play(move) and game.score == model.score and game.circle.gaps().size == model.gaps()
  }
}

test "as the stock runs out, the glows and the next card's marks match the model" {
  set_time_limit(120s)
  (recording, last) = each((game_a, "54"), (game_b, "53 53"), (game_b, "57 43"))
  var game = Game(1, mode: :until_dawn), model = Model.of(game)
  for placed, move in recording.then(last).moves {
    (before, stock) = (copy game, 84 - placed)
    gaps = game.circle.gaps()
    if stock <= 9 {
      expect game.glows().map(it => (it.place, it.beat.number, it.beat.is_in_reach, it.gain))
        == gaps.filter_map(place => {
          tried = model.prospect(place, game.card(), stock: stock)
          gain = tried.points - model.prospect(place, none, stock: stock).points
          some((place, try tried.leaves_on, tried.is_in_time, gain))
        })
    }

    model.play(game.card(), move)
    expect game.play(move)
    if stock <= 9 {
      expect before.follow_ups(move).sorted_by(place => (place.ring, place.spoke))
        == gaps.filter(place => {
          if stock == 1 or place == move { return false }
          model.prospect(carried(place, 1), game.card(), stock: stock - 1).is_in_time
        })
    }
  }
}

test "whole games of Until dawn end as the model does" {
  set_time_limit(120s)
  var results = 0
  for deal in 1..=10 {
    var game = Game(deal, mode: :until_dawn), model = Model.of(game)
    while model.beat < 90 and model.gaps() > 0 {
      expect not game.is_over()
      if model.beat < 84 {
        move = choose_gap(game, game.score + game.moves.size)
        model.play(game.card(), move)
        expect game.play(move)
      } else {
        model.step()
        game.dance()
      }

      expect (game.score, game.circle.card_count()) == (model.score, model.seats.size)
      expect game.cards_to_place() == 90 - model.seats.size - game.cards_cleared
    }

    expect game.is_over() and (game.result_at_dawn() is none) == (model.gaps() == 0)
    results += Int(game.result_at_dawn() is not none)
  }

  expect results >= 3
}
