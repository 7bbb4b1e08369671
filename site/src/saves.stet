// What's saved, and what can still be read from a save that's damaged.
import json { Json }
import ./rules/cards { Deal }
import ./rules/dawn { Mode, Result }
import ./rules/game { Game, are_legal }
import ./rules/records { Records, better_of, enter, is_no_worse, is_possible, none_is_worse }
import ./rules/run { Place }
import ./rules/transcript { Transcript }

pub type Damage = bad_best_score | unread_game

// Its first three fields are its game's transcript.
pub data Saved {
  deal: Deal = 1,
  // A save that doesn't say is from before there were two games.
  mode: Mode = :endless,
  moves: List<Place> = [],
  best_score: Int = 0,
  records: Records = Map(),
  // Whether this game's result set its deal's record, and didn't just equal it.
  is_new_record: Bool = false,
  // What was wrong when the save was read. The page always saves none, which JSON leaves out. It
  // can't be a skipped field, since a slot tells values apart by their JSON.
  damage: Damage? = none,
}

pub Saved is Json

// What a backup carries to another browser.
pub data Backup { game: Transcript, best_score: Int, records: Records, is_new_record: Bool }

pub const first_visit = Saved { mode: :until_dawn }
const set_aside = Saved { ..first_visit, damage: :unread_game }

pub fn Saved.game(self) -> Transcript { Transcript { deal: @deal, mode: @mode, moves: @moves } }

// The save that follows this one. A result counts before its closing beats have been shown.
pub fn Saved.with_game(self, game: Game) -> Saved {
  claim result.deal == game.deal and result.mode == game.mode and result.moves == game.moves
  claim result.best_score == max(@best_score, game.after_closing().score)
  claim none_is_worse(result.records, @records)
  claim match game.after_closing().result_at_dawn() {
    some(reached)
        if not (@records.get(game.deal) is some(record) and is_no_worse(record, reached)) => {
      result.is_new_record and result.records.get(game.deal) == reached
    }
    else => not result.is_new_record and identical(result.records, @records)
  }

  end = game.after_closing()
  var records = copy @records
  is_new_record = end.result_at_dawn() is some(reached) and enter(edit records, game.deal, reached)
  best_score = max(@best_score, end.score)
  Saved { deal: game.deal, mode: game.mode, moves: game.moves, best_score, records, is_new_record }
}

// Nothing in its type stops a Saved from listing a move that can't be played. A backup stops short
// of such a move.
pub fn Saved.backup(self) -> Backup {
  game = Transcript { ..@game(), moves: @game().replayed().moves }
  Backup { game, best_score: @best_score, records: @records, is_new_record: @is_new_record }
}

// The save that follows this one when a backup is restored. The backup's game replaces this one's,
// but a better score or record here is kept, as in any other save.
pub fn Saved.with_backup(self, backup: Backup) -> Saved {
  spec game = backup.game.replayed()
  claim result.deal == backup.game.deal and result.mode == backup.game.mode
  claim result.moves == game.moves
  claim result.best_score == max(@best_score, max(backup.best_score, game.score))
  claim none_is_worse(result.records, @records) and none_is_worse(result.records, backup.records)

  claim result.is_new_record
    == (backup.is_new_record
      and game.result_at_dawn() is some(reached)
      and not (@records.get(game.deal) is some(record) and is_no_worse(record, reached)))

  // No record is made up.
  claim every deal, record in result.records {
    @records.get(deal) == record
      or backup.records.get(deal) == record
      or (deal == game.deal and game.result_at_dawn() == record)
  }

  next = @with_game(Game(backup.game.deal, mode: backup.game.mode).after(backup.game.moves))
  Saved {
    ..next,
    best_score: max(next.best_score, backup.best_score),
    records: better_of(next.records, backup.records),
    is_new_record: next.is_new_record and backup.is_new_record,
  }
}

// The game, the best score and each record are read separately, so that damage to one costs no
// other.
pub fn read_save(text: Str) -> Saved {
  // The page shows every move that was saved, or else says that the game was set aside.
  claim match legal_game_in(text) {
    some(game) => result.damage != :unread_game
      and result.deal == game.deal
      and result.mode == game.mode
      and result.moves == game.moves
    none => result.damage == :unread_game and result.moves.is_empty()
  }

  save = parsed(text) else return set_aside
  played = transcript_in(save)?.played_in_full()
  best_score = best_score_in(save)
  var records = records_in(save)

  // The game's own result makes up for its record, if that was lost.
  if played is some(game) and game.result_at_dawn() is some(reached) {
    _ = enter(edit records, game.deal, reached)
  }

  base = match played {
    some(game) => Saved {
      deal: game.deal,
      mode: game.mode,
      moves: game.moves,
      damage: if best_score is none { :bad_best_score } else { none },
    }
    none => set_aside
  }

  Saved {
    ..base,
    best_score: best_score else highest_score(played?.score else 0, records),
    records,
    is_new_record: save.at("is_new_record").as_bool() == true,
  }
}

spec fn legal_game_in(text: Str) -> Transcript? {
  game = try transcript_in(try parsed(text))
  if are_legal(Game(game.deal, mode: game.mode), game.moves) { game } else { none }
}

// Well-formed means what it does to a browser, which takes the last of a repeated name.
fn parsed(text: Str) -> json.Doc? {
  options = json.Options { allow_duplicates: true, keep_deeper_raw: true }
  json.parse_with(text, options) catch _ { return none }
}

// Decoding the whole save would fail on damage to any field, and on a repeated name, even inside a
// move. So this decodes a copy of just the game's fields, through a Tree, which drops the repeats.
fn transcript_in(save: json.Doc) -> Transcript? {
  if save.root().as_object() is none { return none }
  var fields = try json.Tree.read_json("\{}")
  for name in ["deal", "mode", "moves"] {
    field = save.root().get(name) else continue
    _ = fields.put(name, field.tree() catch _ { return none })
  }

  json.try_decode<Saved>(fields.json())?.game()
}

fn records_in(save: json.Doc) -> Records {
  var records = Records()
  for entry in save.at("records").as_list() else return records {
    (deal, record) = entry.decode<(Deal, Result)>() catch _ { continue }
    if is_possible(record) { _ = enter(edit records, deal, record) }
  }

  records
}

// Any whole number from 0 up will do, however it's spelled.
fn best_score_in(save: json.Doc) -> Int? {
  save.at("best_score").decimal(0, Int.max_value(), 0) catch _ { return none }
}

fn highest_score(game_score: Int, records: Records) -> Int {
  var highest = game_score
  for _, record in records { highest = max(highest, record.score) }
  highest
}

// An earlier version's save makes up for what couldn't be read from this one.
pub fn Saved.backed_by(self, earlier: Saved) -> Saved {
  claim result.best_score >= @best_score
  claim identical(result.records, @records)
  claim if @damage is none { result == self } else { result.best_score >= earlier.best_score }
  claim if @damage != :unread_game {
    result.deal == @deal and result.mode == @mode and result.moves == @moves
  }

  best_score = max(@best_score, earlier.best_score)
  match @damage else return self {
    :bad_best_score => Saved { ..self, best_score }
    :unread_game => Saved { ..earlier, best_score, records: @records, damage: :unread_game }
  }
}
