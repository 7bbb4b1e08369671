// A save as one line of text, to take to another browser. Its fields are the form's name, the kind
// of game, the deal, the moves, the best score, the records, whether the game set one, and a
// checksum:
//
//     circles1/until_dawn/1/2733/1590/1-10-1590,7-12-980/old/3950783069
import crc
import unicode
import ./rules/cards { Deal }
import ./rules/dawn { Mode, Result }
import ./rules/records { Records, is_possible, none_is_worse }
import ./rules/ring { RingIndex, Spoke }
import ./rules/run { Place }
import ./rules/transcript { Transcript }
import ./saves { Backup, Saved }

part proofs/backups

pub fn write_backup(saved: Saved) -> Text { write_fields(saved.backup()) }

// It's none unless the text is a whole backup, which may have been wrapped.
pub fn read_backup(text: Str) -> Backup? {
  claim if result is some(backup) { write_fields(backup) == unwrapped(text) }
  claim if result is some(backup) {
    backup.game.replayed().moves == backup.game.moves
      and is_in_range(backup.best_score, backup.records)
  }

  line = unwrapped(text)
  backup = try read_fields(line)

  // Writing it again checks the form's name and the checksum, and that nothing was skipped.
  if write_fields(backup) != line or backup.game.played_in_full() is none { return none }
  backup
}

// Trimming also drops a byte order mark from either end.
fn unwrapped(text: Str) -> Text { unicode.trim(without_spaces(text)) }

fn without_spaces(text: Str) -> Text {
  claim utf8_chars(result) == printed(text)

  var kept = ""
  for c in text.chars {
    invariant utf8_chars(kept) + printed(_rest) == printed(text)

    if not c.is_space() { kept.push_char(c) }
  }

  kept
}

fn write_fields(backup: Backup) -> Text {
  fields = [
    "circles1",
    backup.game.mode.name,
    "{backup.game.deal}",
    write_moves(backup.game.moves),
    "{backup.best_score}",
    write_records(backup.records),
    if backup.is_new_record { "new" } else { "old" },
  ].join("/")
  "{fields}/{Int(crc.crc32(0, fields)).zero_pad(10)}"
}

fn read_fields(line: Str) -> Backup? {
  [_, mode, deal, moves, best_score, records, news, _] = line.split('/').list() else return none
  Backup {
    game: Transcript {
      deal: try Deal.of(try deal.to_int()),
      mode: try Mode.from_name(mode),
      moves: try read_moves(moves),
    },
    best_score: try best_score.parse_digits(10),
    records: read_records(records),
    is_new_record: news == "new",
  }
}

// A move is two digits: its ring and its spoke, counted from 1 as the page counts them.
spec fn spells(digits: [u8], moves: [Place]) -> Bool {
  digits.size == 2 * moves.size and every i, place in moves {
    digits[2 * i] == '1' + place.ring and digits[2 * i + 1] == '1' + place.spoke
  }
}

fn write_moves(moves: [Place]) -> Text {
  claim spells(result, moves) and not result.has('/') and is_plain(result)

  var digits = ""
  for place in moves {
    digits.push(u8('1' + place.ring))
    digits.push(u8('1' + place.spoke))
  }

  digits
}

fn read_moves(digits: [u8]) -> List<Place>? {
  claim every written: List<Place> {
    if spells(digits, written) { result == written }
  }

  var moves = List<Place>()
  for i in 0..digits.size / 2 {
    ring = try RingIndex.of(Int(digits[2 * i]) - '1')
    spoke = try Spoke.of(Int(digits[2 * i + 1]) - '1')
    moves.push(Place { ring, spoke })
  }

  moves
}

fn write_records(records: Records) -> Text {
  records.map((deal, record) => write_record(deal, record)).join(",")
}

fn read_records(text: Str) -> Records {
  claim every _, record in result { is_possible(record) }

  Map.of(text.split(',').list().filter_map(read_record), entry => entry)
}

fn write_record(deal: Deal, record: Result) -> Text { "{deal}-{record.cards_left}-{record.score}" }

fn read_record(text: Str) -> (Deal, Result)? {
  [deal, cards_left, score] = text.split('-').list() else return none
  record = Result { cards_left: try cards_left.to_int(), score: try score.to_int() }
  if not is_possible(record) { return none }
  (try Deal.of(try deal.to_int()), record)
}
