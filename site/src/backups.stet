// A save as one line of text, to take to another browser. Its fields are the form's name, the kind
// of game, the deal, the moves, the best score, the records, whether the game set one, and a
// checksum:
//
//     circles1/until_dawn/1/2733/1590/1-10-1590,7-12-980/old/3950783069
import crc
import unicode
import ./rules/cards { Deal }
import ./rules/dawn { Mode, Result }
import ./rules/game { Game }
import ./rules/records { Records, is_possible }
import ./rules/ring { RingIndex, Spoke }
import ./rules/run { Place }
import ./saves { Saved }

pub fn write_backup(saved: Saved) -> Text {
  // A damaged save can list moves beyond those that the page played.
  moves = Game(saved.deal, mode: saved.mode).after(saved.moves).moves
  game = "{saved.mode.name}/{saved.deal}/{write_moves(moves)}"
  bests = "{saved.best_score}/{write_records(saved.records)}"
  fields = "circles1/{game}/{bests}/{if saved.is_new_record { "new" } else { "old" }}"
  "{fields}/{Int(crc.crc32(0, fields)).zero_pad(10)}"
}

// It's none unless the text is a whole backup.
pub fn read_backup(text: Str) -> Saved? {
  line = unicode.trim(text)
  [_, mode, deal, moves, best_score, records, news, _] = line.split('/').list() else return none
  saved = Saved {
    deal: try Deal.of(try deal.to_int()),
    mode: try Mode.from_name(mode),
    moves: try read_moves(moves),
    best_score: try best_score.parse_digits(10),
    records: try read_records(records),
    is_new_record: news == "new",
  }

  // Writing it again checks the form's name and the checksum, and that every move can be played.
  if write_backup(saved) == line { saved } else { none }
}

// A move is two digits: its ring and its spoke, counted from 1 as the page counts them.
fn write_moves(moves: [Place]) -> Text {
  moves.map(place => "{place.ring + 1}{place.spoke + 1}").join("")
}

fn read_moves(digits: [u8]) -> List<Place>? {
  var moves = List<Place>()
  for i in 0..digits.size / 2 {
    ring = try RingIndex.of(Int(digits[2 * i]) - '1')
    spoke = try Spoke.of(Int(digits[2 * i + 1]) - '1')
    moves.push(Place { ring, spoke })
  }

  moves
}

fn write_records(records: Records) -> Text {
  records.map((deal, record) => "{deal}-{record.cards_left}-{record.score}").join(",")
}

fn read_records(text: Str) -> Records? {
  var records = Records()
  if text.is_empty() { return records }
  for entry in text.split(',') {
    [deal, cards_left, score] = entry.split('-').list() else return none
    record = Result { cards_left: try cards_left.to_int(), score: try score.to_int() }
    if not is_possible(record) { return none }
    records[try Deal.of(try deal.to_int())] = record
  }

  records
}
