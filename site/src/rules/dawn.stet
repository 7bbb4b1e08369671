// The two games, and what it takes to win Until dawn.
import json { Json }
import ./cards { pack_size }

pub table Mode | title: Str {
  until_dawn   | "Until dawn"
  endless      | "Endless"
}

pub Mode is Json

pub const stock_size = 3 * pack_size
pub const closing_beats = 6

// The most cards that can be left in a game that comes out.
pub const goal = 10

// How a game stands after its closing beats. A full circle has none of those, and so no result.
pub data Result { cards_left: Int, score: Int }
Result is Json

pub fn Result.comes_out(self) -> Bool {
  claim result == (@cards_left <= 10)

  @cards_left <= goal
}

pub fn Result.cards(self) -> Text { @cards_left.with_noun("card", "cards") }
