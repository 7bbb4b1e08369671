import test_tabs { BrowserTab, css, open_tab, wait }
import ../helpers {
  figure, gap, has_save, open_backup, open_until_dawn, place_card, says, stored_save,
}
import ../rules/recordings { game_a }

with test_tabs

fn copy_note(tab: BrowserTab) -> Text { tab.texts(css("#copy-note")).join("") }

test "Copy copies just the line that's shown, says so and changes nothing" {
  tab = open_tab("/")
  place_card(tab, "27")
  (save, shown) = (stored_save(tab), tab.screen())
  open_backup(tab)
  expect tab.value("Your backup") == "circles1/until_dawn/1/27/30//old/2872713646"
  expect copy_note(tab) != "Copied."
  tab.click("Copy")
  expect tab.copied() == tab.value("Your backup") and copy_note(tab) == "Copied."
  tab.click("Close")
  expect figure(tab, :score) == "30" and (stored_save(tab), tab.screen()) == (save, shown)
}

type RefusingCopier {}

RefusingCopier is Copier {
  fn write(self, _text: Str) -> Copier.write { :refused }
}

test "Copy says so when the browser refuses" with Copier = RefusingCopier {} {
  tab = open_tab("/")
  open_backup(tab)
  tab.click("Copy")
  expect copy_note(tab) == "It wasn't copied. Select it, and copy it yourself."
}

test "after another tab's move, the line follows and isn't said to be copied" {
  (first, second) = (open_tab("/"), open_tab("/"))
  open_backup(first)
  first.click("Copy")
  expect copy_note(first) == "Copied." and not has_save(first)
  place_card(second, "27")
  expect first.value("Your backup").contains("/27/30/") and copy_note(first) != "Copied."
}

test "the closing beats go on behind a backup, which stays the same" {
  tab = open_until_dawn(game_a)
  tab.click(gap("53"))
  open_backup(tab)
  tab.click("Copy")
  wait(1s)
  expect says(tab).starts_with("Closing beat 1 of 6.")
  wait(10s)
  expect tab.copied() == tab.value("Your backup") and copy_note(tab) == "Copied."
}

test "the line can't be changed" {
  tab = open_tab("/")
  open_backup(tab)
  line = tab.value("Your backup")
  tab.click("Your backup")
  for key in ["backspace", "u"] { tab.press(key) }
  expect tab.value("Your backup") == line
}

test "keys reach Copy, though not by a second Enter, and Escape goes back to New game's button" {
  tab = open_tab("/")
  tab.press_in("New game", "enter")
  for key in ["shift+tab", "shift+tab", "enter", "enter"] { tab.press(key) }
  expect tab.copied() is none
  for key in ["tab", "enter"] { tab.press(key) }
  expect tab.copied() == tab.value("Your backup")
  tab.press("escape")
  expect tab.count(css("dialog")) == 0 and tab.is_focused("New game")
}

test "a long backup fits an upright phone, with the refusal and the warning" {
  set_time_limit(120s)
  tab = open_until_dawn(game_a)
  open_backup(tab)
  tab.paste("Backup to restore", tab.value("Your backup").repeat(20))
  tab.click("Restore")
  for (width, height) in [(320, 640), (390, 844)] {
    tab.resize(width, height)
    expect not tab.overflows_horizontally(css("dialog"))
    for target in ["Close", "Copy", css("dialog .danger"), css("dialog .warning"), "Restore"] {
      box = tab.bounding_box(target)
      expect box.x >= 0.0 and box.x + box.width <= F64(width)
      expect box.y >= 0.0 and box.y + box.height <= F64(height)
    }
  }
}
