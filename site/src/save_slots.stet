// Where the browser keeps the save, which all of its tabs share.
import json
import storage
import ./saves { Saved, first_visit, read_save }

const save_key = "widening-circles"

// `on.outside_change` hears of a save that this tab didn't make.
pub helper save_slots(on.outside_change) {
  // Only `:unsent` outlasts a crash. Until there's a save there, the one that an earlier version of
  // the page left in `:local` stands in.
  live earlier = storage.slot(save_key, first_visit, from_text: always_read)

  live latest = storage.slot(
    save_key,
    @earlier.value,
    from_text: always_read,
    area: :unsent,
    on.outside_change: on.outside_change(),
  )

  pub live saved = @latest.value.backed_by(@earlier.value)
  pub live is_set_aside = @saved.damage == :unread_game

  // Returns false if another tab has saved something that this one hadn't seen, which then stays.
  pub fn store(following: Saved) -> Bool {
    keep_unread_game()
    seen = copy @latest.value
    @latest.change(newest => {
      if newest != seen { return false }
      newest = following
      true
    })
  }

  // A slot only copies text aside if it gets nothing from it, which `always_read` rules out.
  fn keep_unread_game() {
    text = Storage.get(:unsent, save_key) else return

    // Reading a save replays its game, which a move needn't wait for if it's the one being played.
    if not @is_set_aside and text == json.encode(@latest.value) { return }
    if read_save(text).damage == :unread_game {
      _ = Storage.set(:unsent, "{save_key}.unread", text)
    }
  }
}

// A slot takes none to mean that nothing can be read. Even a damaged save has to give a value,
// which has whatever could be kept, and says what was wrong.
fn always_read(text: Str) -> Saved? { read_save(text) }
