// What a backup promises, and then the lemmas that prove it. The page never runs this.
part of backups

// A text's characters, apart from its spaces, tabs and line breaks.
spec fn printed(text: [u8]) -> List<Int> { utf8_chars(text).filter(is_printed) }

spec fn is_printed(code: Int) -> Bool { not (Char.of(code) is some(c) and c.is_space()) }

// However a backup was wrapped, and whatever the other browser had, that then has the very game,
// and as good a score and records.
pub fn a_backup_is_restored(here: Saved, pasted: Str, there: Saved) -> Saved? {
  require is_in_range(here.best_score, here.records)
  claim if write_backup(here) returns line {
    if printed(pasted) == printed(line) {
      result is some(restored)
        and restored.game().replayed() == here.game().replayed()
        and restored.best_score >= here.best_score
        and none_is_worse(restored.records, here.records)
    }
  }

  proof fields_read_back(here.backup())
  proof a_line_is_unwrapped(here.backup(), pasted)
  there.with_backup(try read_backup(pasted))
}

// A backup that's cut short is never taken for a shorter one, however it's wrapped.
pub fn a_cut_backup_is_refused(saved: Saved, text: Str) -> Bool {
  require is_in_range(saved.best_score, saved.records)
  claim result

  (line, start) = (write_backup(saved), unwrapped(text))
  if start == line or not line.starts_with(start) { return true }
  found = read_backup(text) else return true
  proof a_line_has_whole_shape(saved.backup())
  proof a_line_has_whole_shape(found)
  proof no_line_starts_another(start, line)
  false
}

pub fn is_in_range(best_score: Int, records: Records) -> Bool {
  best_score >= 0 and records.all((_, record) => is_possible(record))
}

proof fn joined_parts_split_again(parts: [[u8]], separator: u8) {
  require parts.size > 0, every part in parts { not part.has(separator) }
  claim parts.join([separator]).parts(separator) == parts

  if parts.size == 1 { return }
  spec earlier = parts[..parts.size - 1]
  joined_parts_split_again(earlier, separator)
}

proof fn commas_add_no_slash(parts: [[u8]]) {
  require every part in parts { not part.has('/') }
  claim not parts.join(",").has('/')

  if parts.size > 1 { commas_add_no_slash(parts[..parts.size - 1]) }
}

proof fn a_record_reads_back(deal: Deal, record: Result) {
  require is_possible(record)

  spec text = write_record(deal, record)
  claim read_record(text) == (deal, record) and not text.has(',') and not text.has('/')
}

proof fn no_entry_is_skipped(entries: [Str]) {
  require every entry in entries { read_record(entry) is not none }

  spec kept = entries.filter_map(read_record)
  claim kept.size == entries.size and every i, entry in entries { read_record(entry) == kept[i] }

  if entries.size > 0 { no_entry_is_skipped(entries[..entries.size - 1]) }
}

proof fn each_record_is_an_entry(records: Records) {
  require every _, record in records { is_possible(record) }

  spec text = write_records(records)
  spec pairs = records.entry_list()
  claim not text.has('/')
  claim if pairs.is_empty() { text.is_empty() } else { text.bytes.parts(',').size == pairs.size }
  claim every i, pair in pairs {
    text.bytes.parts(',')[i] == write_record(pair.key, pair.value)
  }

  spec entries = records.map((deal, record) => write_record(deal, record))
  prove every i, entry in entries { not entry.has(',') and not entry.has('/') } by {
    a_record_reads_back(pairs[i].key, pairs[i].value)
  }

  commas_add_no_slash(entries)
  if entries.size > 0 { joined_parts_split_again(entries, ',') }
}

proof fn records_read_back(records: Records) {
  require every _, record in records { is_possible(record) }

  spec text = write_records(records)
  claim identical(read_records(text).entry_list(), records.entry_list())

  each_record_is_an_entry(records)
  spec pairs = records.entry_list()
  if pairs.is_empty() { return }
  spec entries = text.split(',').list()
  prove entries.size == pairs.size
  prove every i, entry in entries { read_record(entry) == (pairs[i].key, pairs[i].value) } by {
    a_record_reads_back(pairs[i].key, pairs[i].value)
  }

  no_entry_is_skipped(entries)
  spec kept = entries.filter_map(read_record)
  prove every i, pair in pairs { kept[i] == (pair.key, pair.value) }
  prove every i in 0..pairs.size {
    every j in 0..i { pairs[i].key != pairs[j].key }
  }

  prove kept.all_distinct(entry => entry.0)
}

proof fn line_has_its_fields(backup: Backup) {
  require is_in_range(backup.best_score, backup.records)

  spec parts = write_fields(backup).bytes.parts('/')
  claim parts.size == 8
    and parts[1] == backup.game.mode.name
    and parts[2] == "{backup.game.deal}"
    and parts[3] == write_moves(backup.game.moves)
    and parts[4] == "{backup.best_score}"
    and parts[5] == write_records(backup.records)
    and (parts[6] == "new") == backup.is_new_record
    and parts[7].size == 10

  each_record_is_an_entry(backup.records)
}

proof fn fields_read_back(backup: Backup) {
  require is_in_range(backup.best_score, backup.records)
  claim read_fields(write_fields(backup)) is some(found)
    and found.game.deal == backup.game.deal
    and found.game.mode == backup.game.mode
    and found.game.moves == backup.game.moves
    and found.best_score == backup.best_score
    and identical(found.records.entry_list(), backup.records.entry_list())
    and found.is_new_record == backup.is_new_record

  records_read_back(backup.records)
  line_has_its_fields(backup)
}

proof fn nothing_is_trimmed(backup: Backup) {
  claim unicode.trim(write_fields(backup)) == write_fields(backup)
}

spec fn is_plain(line: [u8]) -> Bool {
  every byte in line { '!' <= byte <= '~' }
}

proof fn a_record_is_plain(deal: Deal, record: Result) {
  claim is_plain(write_record(deal, record))
}

proof fn records_are_plain(records: Records) {
  claim is_plain(write_records(records))

  spec pairs = records.entry_list()
  spec entries = records.map((deal, record) => write_record(deal, record))
  prove every i, entry in entries { is_plain(entry) } by {
    a_record_is_plain(pairs[i].key, pairs[i].value)
  }
}

proof fn a_line_is_plain(backup: Backup) {
  claim is_plain(write_fields(backup))

  records_are_plain(backup.records)
}

proof fn plain_text_is_all_printed(line: [u8]) {
  require is_plain(line)
  claim printed(line) == utf8_chars(line)

  if line.size > 0 { plain_text_is_all_printed(line[1..]) }
}

proof fn a_line_is_unwrapped(backup: Backup, text: Str) {
  claim if printed(text) == printed(write_fields(backup)) {
    unwrapped(text) == write_fields(backup)
  }

  a_line_is_plain(backup)
  plain_text_is_all_printed(write_fields(backup))
  utf8_back(without_spaces(text), write_fields(backup))
  nothing_is_trimmed(backup)
}

proof fn slashes_lie_between_parts(line: [u8]) {
  claim line.count_of('/') == line.parts('/').size - 1

  at = line.find('/') else {
    parts_one(line, '/')
    count_of_positive(line, '/')
    return
  }

  spec rest = line[at + 1..]
  slashes_lie_between_parts(rest)
}

// A line has seven slashes, and then the ten digits of its checksum.
spec fn has_whole_shape(line: [u8]) -> Bool {
  line.count_of('/') == 7
    and line.size >= 11
    and line[line.size - 11] == '/'
    and not line[line.size - 10..].has('/')
}

proof fn a_line_has_whole_shape(backup: Backup) {
  require is_in_range(backup.best_score, backup.records)
  claim has_whole_shape(write_fields(backup))

  line_has_its_fields(backup)
  slashes_lie_between_parts(write_fields(backup))
}

proof fn no_line_starts_another(start: [u8], line: [u8]) {
  require has_whole_shape(start), has_whole_shape(line), line.starts_with(start)
  claim line.size == start.size

  // The start already has all seven slashes, so its checksum begins where the line's does.
  prove line.size - 11 < start.size
}
