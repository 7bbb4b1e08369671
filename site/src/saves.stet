// What's saved, and what can still be read from a save that's damaged.
import json { Json }
import ./rules/cards { Deal }
import ./rules/dawn { Mode }
import ./rules/game { Game }
import ./rules/run { Place }

pub type Damage = bad_best_score | unread_game

// The game is replayed from its moves, so no save can hold a position that the rules can't reach.
pub data Saved {
  deal: Deal = 1,
  // A save that doesn't say is from before there were two games.
  mode: Mode = :endless,
  moves: List<Place> = [],
  best_score: Int = 0,
  // What was wrong when the save was read. The page always saves none, which JSON leaves out. It
  // can't be a skipped field, since a slot tells values apart by their JSON.
  damage: Damage? = none,
}

pub Saved is Json

pub const first_visit = Saved { mode: :until_dawn }
const set_aside = Saved { ..first_visit, damage: :unread_game }

fn Saved.replayed(self) -> Game { Game(@deal, mode: @mode).after(@moves).after_closing() }

// The game and the best score are read separately, so that damage to one doesn't cost the other.
pub fn read_save(text: Str) -> Saved? {
  // Well-formed means what it does to a browser, which takes the last of a repeated name.
  options = json.Options { allow_duplicates: true, keep_deeper_raw: true }
  save = json.parse_with(text, options) catch _ { return set_aside }
  best = best_score_in(save)
  game = game_in(save) else return Saved { ..set_aside, best_score: best else 0 }
  if best is some(best_score) { return Saved { ..game, best_score } }
  Saved { ..game, best_score: game.replayed().score, damage: :bad_best_score }
}

fn game_in(save: json.Doc) -> Saved? {
  var rest = save.tree() catch _ { return none }
  for name in ["best_score", "damage"] { _ = rest.remove(name) }
  json.try_decode<Saved>(rest.json())
}

// Any whole number from 0 up will do, however it's spelled.
fn best_score_in(save: json.Doc) -> Int? {
  save.at("best_score").decimal(0, Int.max_value(), 0) catch _ { return none }
}

// An earlier version's save makes up for what couldn't be read from this one.
pub fn Saved.backed_by(self, earlier: Saved) -> Saved {
  claim result.best_score >= @best_score
  claim if @damage is none { result == self } else { result.best_score >= earlier.best_score }
  claim if @damage != :unread_game {
    result.deal == @deal and result.mode == @mode and result.moves == @moves
  }

  best_score = max(@best_score, earlier.best_score)
  match @damage else return self {
    :bad_best_score => Saved { ..self, best_score }
    :unread_game => Saved { ..earlier, best_score, damage: :unread_game }
  }
}
