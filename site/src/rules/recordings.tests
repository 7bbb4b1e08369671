// Real games for the tests to start from, and the way that the tests write a move.
import ./cards { Deal }
import ./dawn { Mode }
import ./game { Game }
import ./run { Place }

// A move is two digits: its ring and its spoke, counted from 1 as the page counts them.
pub fn place_of(move: Str) -> Place { Place { ring: move[0] - '1', spoke: move[1] - '1' } }

pub fn digits_of(place: Place) -> Text { "{place.ring + 1}{place.spoke + 1}" }

pub fn moves_of(moves: Str) -> List<Place> { moves.words().list().map(place_of) }

pub data Recording { deal: Deal, moves: List<Place> }

pub fn Recording.first(self, count: Int) -> Recording {
  Recording { deal: @deal, moves: @moves[..count] }
}

pub fn Recording.without_last(self, count: Int) -> Recording { @first(@moves.size - count) }

pub fn Recording.then(self, more: Str) -> Recording {
  Recording { deal: @deal, moves: @moves + moves_of(more) }
}

// Goes on by always filling the first gap, until there's none.
pub fn Recording.then_carelessly(self) -> Recording {
  var game = @played(:endless)
  while game.circle.gaps().first() is some(gap) {
    if not game.play(gap) { panic("a gap refused a card") }
  }

  Recording { deal: @deal, moves: game.moves }
}

// The game after the moves, and before any closing beats.
pub fn Recording.played(self, mode: Mode) -> Game { Game(@deal, mode: mode).after(@moves) }

pub const deal_1 = Recording { deal: 1, moves: [] }

// This clears runs on beats 1, 4, 8, 15 and 17.
pub const good_game = deal_1.then("27 33 15 17 31 24 24 24 45 33 21 14 35 14 43 42 44")

// This fills the circle in 21 beats.
pub const careless_game = deal_1.then_carelessly()

// The last beat of each of the next four is a rare one. They were found by playing 2,500 deals.

// Two runs of three share a card, on five rings.
pub const tied_rivals = Recording {
  deal: 357,
  moves: moves_of("""
    31 25 22 15 15 11 24 31 31 23 24 35 45 25 15 41 33 34 33 22 46 47 46 21 26 26 33 45 11 16
    11 23 32 54 31 22 13 31 46 41
    """),
}

// The seventh spoke reads 6 5 4 5 6 7, so the longer run is the one further from the lamp.
pub const longer_rival = Recording {
  deal: 2350,
  moves: moves_of("""
    14 16 36 26 14 21 25 34 33 25 25 22 31 44 34 41 21 26 12 44 15 14 31 25 32 43 23 47 23 41
    35 17 24 46 37 45 44 33 34 33 52 54 26 35 43 33 51 31 35 46 42 51 25 47 17 27 35 55 24 41
    14 16 42 54 31 37 51 43 31 41 26 46 27 36 24 27 17 43 51 36 24 53 34 24 65 41 63
    """),
}

// Four runs leave together, and two of them are on the first spoke.
pub const four_at_once = Recording {
  deal: 366,
  moves: moves_of("""
    31 37 26 17 27 14 26 26 22 34 44 27 16 32 41 16 21 45 13 31 25 34 22 12 34 14 22 42 12 34
    47 44 15 36 25 43 37 41 47 35 52 24 21 11 17 35 24 36 51 43 55 15 54 23 31 23 33 11 36 25
    47 33 36 31 53 21 35 15 33 53 27 45 65 67 33 64 36 42 63 26 57 63 15 21
    """),
}

// A run takes up the whole of the fifth spoke.
pub const run_of_six = Recording {
  deal: 967,
  moves: moves_of("""
    12 37 37 26 16 23 21 16 33 37 21 45 46 35 43 12 26 47 26 22 35 22 15 41 34 32 15 26 42 34
    12 36 37 45 13 46 53 22 11 34 36 26 24 27 43 51 41 56 41 37 56 23 21 56 54 17 42 33 25 34
    37 25 15 37 36 57 41 15 34 23 12 34 45 23 62 22 44 61 61
    """),
}

// This has one card of Until dawn left to place, which can win it or lose it.
pub const game_a = Recording {
  deal: 1,
  moves: moves_of("""
    22 34 15 36 37 15 36 23 23 25 16 13 35 11 22 31 47 11 31 23 24 33 43 16 42 23 16 27 36 16
    25 17 45 33 36 43 22 36 42 12 45 57 32 25 32 25 14 47 47 44 25 34 34 35 25 54 52 44 31 37
    15 55 56 27 35 17 44 27 34 43 25 36 11 42 41 54 25 26 34 62 46 36 25
    """),
}

// This has two cards left to place, and is about to run out of gaps.
pub const game_b = Recording {
  deal: 1,
  moves: moves_of("""
    27 33 11 36 34 15 24 24 32 26 15 27 21 43 22 16 14 41 13 34 32 35 32 26 44 33 43 33 47 13
    33 45 35 21 44 35 31 27 23 11 27 15 46 26 21 53 47 23 15 13 24 54 44 52 21 44 31 31 41 24
    51 51 24 32 21 41 36 36 42 34 43 21 31 27 34 14 33 17 12 17 26 47
    """),
}
