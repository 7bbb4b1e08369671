import ./rules/recordings { game_a, game_b, moves_of }

const record = Result { cards_left: 10, score: 1590 }

test "a result counts once the last card is placed, and outlasts Undo and a new game" {
  won = first_visit.with_game(game_a.then("53").played(:until_dawn))
  expect (won.records.get(1), won.best_score, won.is_new_record) == (record, 1590, true)
  expect read_save(json.encode(won)) == won

  later = won.with_game(each(game_a.played(:until_dawn), Game(2)))
  expect (later.records, later.best_score, later.is_new_record) == (won.records, 1590, false)
}

test "neither a full circle nor Endless sets a record" {
  game = each(game_b.then("53 53").played(:until_dawn), game_a.then("54").played(:endless))
  saved = first_visit.with_game(game)
  expect saved.records.is_empty() and not saved.is_new_record and saved.best_score == game.score
  expect read_save(json.encode(saved)) == saved
}

test "a bad record costs nothing else, wherever it's listed" {
  good = `[1,{"cards_left":10,"score":1590}]`
  bad: Text = each(
    `[3,{"cards_left":-1,"score":900}]`,
    `[3,{"cards_left":42,"score":900}]`,
    `[3,{"cards_left":1.5,"score":900}]`,
    `[3,{"cards_left":5,"score":-1}]`,
    `[3,{"cards_left":5,"score":1e999}]`,
    `[3,{"cards_left":5,"score":"\ud800"}]`,
    `[3,{"cards_left":5}]`,
    `[0,{"cards_left":5,"score":900}]`,
    `[1,{"cards_left":-1,"score":900}]`,
    `[1,{"cards_left":12,"score":900}]`,
    "[3]",
    "null",
    "[".repeat(200) + "]".repeat(200),
  )
  for listed in ["{good},{bad}", "{bad},{good}"] {
    expect read_save(`{"deal":2,"best_score":1590,"records":[` + listed + "]}")
      == Saved { deal: 2, best_score: 1590, records: Map.of([1], deal => (deal, record)) }
  }
}

test "records that aren't a list, or a bad note of a new one, cost nothing else" {
  damage = each(`"records":7`, `"records":{"1":5}`, `"records":null`, `"is_new_record":"x"`)
  expect read_save(`{"deal":2,"best_score":70,` + damage + "}") == Saved { deal: 2, best_score: 70 }
}

test "the last of a repeated name counts inside a move too" {
  expect read_save(`{"moves":[{"ring":0,"spoke":6,"ring":1}],"best_score":30}`)
    == Saved { moves: moves_of("27"), best_score: 30 }
}

test "a game's fields may be missing, but a save has to be an object" {
  expect read_save(`{"best_score":70}`) == Saved { deal: 1, mode: :endless, best_score: 70 }
  expect read_save(each("[]", "null", "7")) == Saved { mode: :until_dawn, damage: :unread_game }
}

test "records outlast a bad game or a bad best score, with or without an earlier version's save" {
  start = each(`{"deal":0,"best_score":1590`, `{"deal":2,"best_score":"x"`, `{"moves":7`)
  earlier = each(first_visit, Saved { deal: 5 })
  saved = read_save(start + `,"records":[[1,{"cards_left":10,"score":1590}]]}`).backed_by(earlier)
  expect saved.records.get(1) == record and saved.best_score == 1590
}

test "a saved game's result still counts if its record and the best score are lost" {
  moves = game_a.then("53").moves
  saved = read_save(json.fill(`{"mode":"until_dawn","moves":?,"records":7}`, moves))
  expect saved.records.get(1) == record and saved.best_score == 1590
}

test "whichever move of a save is changed, its game is read in full or else set aside" (
  mode: Mode,
  length: u8,
  at: u8,
  place: Place,
) {
  // The longest has one move more than Until dawn has cards.
  var moves = game_a.then("53 62").moves
  moves.truncate(1 + length % moves.size)
  moves[at % moves.size] = place
  var game = Game(1, mode: mode)
  var is_sound = true
  for move in moves { is_sound = game.play(move) and is_sound }

  records = records_of([(7, 12, 800)])
  written = Saved { mode, moves, best_score: 9000, records }
  saved = read_save(json.encode(written))
  if is_sound {
    expect saved.game().replayed() == game.after_closing() and saved.damage is none
  } else {
    expect saved == Saved { mode: :until_dawn, best_score: 9000, records, damage: :unread_game }
  }
}

test "a move that can't be played is like one off the rings, with any best score or earlier save" {
  // On a card, on a ring that isn't open, and after the last card.
  moves = each(moves_of("12"), moves_of("27 61 11"), game_a.then("53 62").moves)
  rest =
    each("}", `,"best_score":"x"}`, `,"best_score":70,"records":[[7,{"cards_left":9,"score":80}]]}`)
  start = `{"mode":"until_dawn","moves":`
  unplayable = read_save(start + json.encode(moves) + rest)
  off_the_rings = read_save(start + `[{"ring":9,"spoke":0}]` + rest)
  for earlier in [first_visit, Saved { deal: 5, best_score: 900 }] {
    expect unplayable.backed_by(earlier) == off_the_rings.backed_by(earlier)
  }
}

// Each result is a deal, its cards left and its score.
fn records_of(results: [(Deal, Int, Int)]) -> Records {
  Map.of(results, ((deal, cards_left, score)) => (deal, Result { cards_left, score }))
}

test "a restore takes the backup's game, and the better of each record and of the best scores" {
  (best_here, best_there) = each((2000, 900), (900, 2000))
  here = Saved {
    mode: :until_dawn,
    moves: moves_of("27"),
    best_score: best_here,
    records: records_of([(1, 9, 100), (2, 12, 900), (3, 5, 500), (4, 5, 500), (5, 20, 200)]),
    damage: each(none, some(Damage.unread_game)),
  }

  backup = Backup {
    game: Transcript { deal: 2, mode: :endless, moves: [] },
    best_score: best_there,
    records: records_of([(6, 30, 300), (4, 5, 400), (3, 5, 600), (2, 11, 100), (1, 10, 900)]),
    is_new_record: false,
  }

  expect here.with_backup(backup) == Saved {
    deal: 2,
    best_score: 2000,
    records: records_of([
      (1, 9, 100), (2, 11, 100), (3, 5, 600), (4, 5, 500), (5, 20, 200), (6, 30, 300),
    ]),
  }
}

test "a restored result is a new record only if it was one, and there's none as good here" {
  won = first_visit.with_game(game_a.then("53").played(:until_dawn))
  expect first_visit.with_backup(won.backup()) == won
  expect not first_visit.with_backup(Backup { ..won.backup(), is_new_record: false }).is_new_record

  (score, is_new) = each((1580, true), (1590, false), (1600, false))
  expect Saved { records: records_of([(1, 10, score)]) }.with_backup(won.backup()).is_new_record
    == is_new
}
