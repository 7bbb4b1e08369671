import ./rules/proofs/replay { reached }
import ./rules/recordings { digits_of, game_a, moves_of }
import ./saves { first_visit }

// People keep their backups, so this line has to stay readable.
const sample = "circles1/until_dawn/1/2733/1590/1-10-1590,7-12-980/old/3950783069"

const sample_save = Saved {
  mode: :until_dawn,
  moves: moves_of("27 33"),
  best_score: 1590,
  records: Map.of([(1, 10, 1590), (7, 12, 980)], ((deal, cards_left, score)) => {
    (Deal(deal), Result { cards_left, score })
  }),
}

const sample_backup = Backup {
  game: Transcript { deal: 1, mode: :until_dawn, moves: moves_of("27 33") },
  best_score: 1590,
  records: sample_save.records,
  is_new_record: false,
}

const endless_backup = Backup {
  game: Transcript { deal: 1, mode: :endless, moves: moves_of("27") },
  best_score: 30,
  records: Map(),
  is_new_record: false,
}

// These fields with the right checksum, so that only they can be the reason for a refusal.
pub fn with_checksum(fields: Str) -> Text { "{fields}/{Int(crc.crc32(0, fields)).zero_pad(10)}" }

expect write_backup(sample_save) == sample
expect read_backup(sample) == sample_backup

expect read_backup(write_backup(first_visit)) == Backup {
  game: Transcript { deal: 1, mode: :until_dawn, moves: [] },
  best_score: 0,
  records: Map(),
  is_new_record: false,
}

expect read_backup(with_checksum("circles1/endless/1/27/30//old")) == endless_backup

test "any game, best score and records read back from one line without spaces" (
  deal: Deal,
  mode: Mode,
  tries: List<Place>,
  best_score: Size,
  results: List<(Deal, u8, Size)>,
  is_new_record: Bool,
) {
  moves = reached(deal, mode, tries).moves
  records = Map.of(results, ((number, left, score)) => {
    (number, Result { cards_left: left % 42, score })
  })

  saved = Saved { deal, mode, moves, best_score, records, is_new_record }
  line = write_backup(saved)
  game = Transcript { deal, mode, moves }
  expect read_backup(line) == Backup { game, best_score, records, is_new_record }
  expect line.bytes.all(byte => '!' <= byte <= '~')

  // The proofs are about calls that return, and this checks that they do.
  expect a_backup_is_restored(saved, line, sample_save) is not none
  expect a_cut_backup_is_refused(saved, line[..line.size - 1])
}

test "a backup has no note of damage, and no move that can't be played" {
  damaged = Saved { moves: moves_of("27 61 11"), best_score: 30, damage: :bad_best_score }
  expect read_backup(write_backup(damaged)) == endless_backup
}

test "spaces and line breaks are ignored around a backup, and inside it" {
  space = each("  ", "\n", " \r\n\t", "\u{a0}")
  for text in [space + sample, sample + space, space + sample + space] {
    expect read_backup(text) == sample_backup
  }

  expect read_backup(sample[..24] + space + sample[24..]) == sample_backup
}

const spaces: List<Text> = [" ", "\t", "\n", "\r\n", "\u{c}", "\u{a0}", "\u{2028}", "\u{3000}"]

// Each break is where it goes, and which kind of space it is.
fn wrapped(line: Str, breaks: [(u8, u8)]) -> Text {
  var text = ""
  for at in 0..=line.size {
    for (place, kind) in breaks {
      if place % (line.size + 1) == at { text.add(spaces[kind % spaces.size]) }
    }

    if at < line.size { text.push(line[at]) }
  }

  text
}

test "however it's wrapped, a whole backup is read, and one that's cut or changed isn't" (
  breaks: List<(u8, u8)>,
  place: u8,
) {
  expect read_backup(wrapped(sample, breaks)) == sample_backup

  at = place % sample.size
  (before, after) = (sample[..at], sample[at + 1..])
  for line in [Text(before), before + after, "{before}x{after}"] {
    expect read_backup(wrapped(line, breaks)) is none
  }
}

test "any other character inside a backup is refused, even one that can't be seen" (drawn: Char) {
  for c in [drawn, '\u{0}', '\u{ad}', '\u{200b}', '\u{feff}'] {
    expect (read_backup("{sample[..24]}{c}{sample[24..]}") is none) == not c.is_space()
  }
}

expect read_backup("\u{feff} {sample}\n\u{feff}") == sample_backup

test "other words are refused, even beside a backup" {
  text: Text =
    each("", " \n", "undo", "\{}", "///////", "é", "a {sample}", "{sample}.", sample + sample)
  expect read_backup(text) is none
}

test "a backup is refused if it's cut anywhere, or if any character is lost or changed" {
  at = each(0..sample.size)
  (before, after) = (sample[..at], sample[at + 1..])
  for text in [before, after, before + after] { expect read_backup(text) is none }
  for other in ["0", "1", "4", "7", "/", "-", ",", "x"] {
    expect (read_backup(before + other + after) is none) == (other[0] != sample[at])
  }
}

test "a move that can't be played is refused, though the checksum is right" {
  won = game_a.then("53").moves.map(digits_of).join("")
  expect read_backup(with_checksum("circles1/endless/1/{won}62/0//old")) is not none

  // On a card, on a ring that isn't open, off the rings, half a move, and after the last card.
  moves: Text = each("12", "2741", "28", "71", "07", "273", "{won}62")
  expect read_backup(with_checksum("circles1/until_dawn/1/{moves}/0//old")) is none
}

test "what no save could hold is refused, though the checksum is right" {
  fields = each(
    "circles2/endless/1//0//old",
    "circles1/dusk/1//0//old",
    "circles1/endless/0//0//old",
    "circles1/endless/1000000//0//old",
    "circles1/endless/1//-1//old",
    "circles1/endless/1//9223372036854775808//old",
    "circles1/endless/1//0/0-10-90/old",
    "circles1/endless/1//0/1-42-90/old",
    "circles1/endless/1//0/1-10--90/old",
    "circles1/endless/1//0/1-10/old",
    "circles1/endless/1//0/1-10-90,1-12-90/old",
    "circles1/endless/1//0//",
  )
  expect read_backup(with_checksum(fields)) is none
}
