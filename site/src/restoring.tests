// Taking a backup from one browser to another.
import test_tabs { BrowserTab, css, open_blank_tab, open_tab, role, wait }
import ./backups { with_checksum, write_backup }
import ./helpers {
  bests, drawn_rings, figure, gap, looked_up, marks, open_backup, open_endless, open_until_dawn,
  pictured, place_card, says, stock_figures, store_save, stored_save, title, verdict,
}
import ./rules/recordings { deal_1, game_a, moves_of }
import ./saves { Saved, first_visit }

with test_tabs

const box = "Backup to restore"
const warning = "Restore replaces the game that you're playing."
const refusal = "That isn't a whole backup."

// With the sound off, a test seldom needs Chromium.
fn open_second_browser() -> BrowserTab {
  tab = open_tab("/", browser: "second")
  tab.click("Sound")
  tab
}

fn copy_backup(tab: BrowserTab) -> Text {
  open_backup(tab)
  for button in ["Copy", "Close"] { tab.click(button) }
  tab.copied() else panic("nothing was copied")
}

fn paste_backup(tab: BrowserTab, text: Str) {
  open_backup(tab)
  tab.paste(box, text)
}

fn restore(tab: BrowserTab, text: Str) {
  paste_backup(tab, text)
  tab.click("Restore")
  expect tab.count(css("dialog")) == 0
}

// Deal 2 Endless, after deal 1 has come out.
fn backup_after_a_win() -> Text {
  tab = open_until_dawn(game_a)
  for button in [gap("53"), "New game", "Endless"] { tab.click(button) }
  tab.type(css("dialog input[inputmode]"), "2")
  tab.click("Deal")
  copy_backup(tab)
}

test "a game carries on in a second browser, where Undo goes back as far as its deal" {
  (first, second) = (open_until_dawn(deal_1), open_tab("/", browser: "second"))
  place_card(first, "27")
  paste_backup(second, copy_backup(first))
  expect not second.is_visible(warning)
  second.click("Restore")
  expect title(second) == ["Until dawn", "Deal 1"] and drawn_rings(second) == drawn_rings(first)
  expect figure(second, :score) == "30" and bests(second) == ["30", "none yet"]
  expect stock_figures(second) == ["83", "4"] and pictured(second, ".current") == "3 of flames"

  // The sound is off only in the first browser.
  expect [first, second].map(tab => tab.attribute("Sound", "aria-pressed")) == ["false", "true"]

  second.click("Undo")
  expect figure(second, :score) == "0" and figure(second, :to_place) == "84"
  expect pictured(second, ".current") == "2 of leaves" and second.is_disabled("Undo")
}

test "a game is restored on a phone by finger, with spaces around it, and is won there" {
  set_time_limit(120s)
  backup = copy_backup(open_until_dawn(game_a))
  phone = open_blank_tab(browser: "phone")
  phone.add_touch_screen()
  phone.resize(390, 844)
  phone.visit("/")
  for target in ["New game", "Backup", box] { phone.tap(target) }
  phone.paste(box, "  {backup}\n")
  phone.tap("Restore")
  expect figure(phone, :score) == "1,330" and stock_figures(phone) == ["1", "19"]
  expect bests(phone) == ["1,330", "none yet"] and pictured(phone, ".current") == "5 of lotuses"

  for _ in 0..2 { phone.tap(gap("54")) }
  expect says(phone) == "The last card is placed."
  wait(10s)
  expect verdict(phone) == ["It came out!", "10 cards left at dawn", "1,500 points"]
  expect phone.is_visible("New record")
}

test "a backup from the closing beats opens at its ending, and Undo takes back the last card" {
  (first, second) = (open_until_dawn(game_a), open_second_browser())
  first.click(gap("53"))
  wait(1s)
  backup = copy_backup(first)
  expect first.is_visible("Skip to the ending")
  restore(second, backup)
  expect verdict(second) == ["It came out!", "10 cards left at dawn", "1,590 points"]
  expect bests(second) == ["1,590", "10 left, 1,590"] and second.is_visible("New record")

  second.click("Undo")
  expect figure(second, :score) == "1,330" and pictured(second, ".current") == "5 of lotuses"
}

test "Restore warns of a game under way, and what it brings shows in other tabs and after a reload" {
  backup = backup_after_a_win()
  (tab, other) = (open_second_browser(), open_tab("/", browser: "second"))
  place_card(tab, "27")
  save = stored_save(tab)
  paste_backup(tab, backup)
  expect tab.is_visible(warning) and figure(tab, :score) == "30" and stored_save(tab) == save

  tab.click("Restore")
  for _ in 0..2 {
    for shown in [tab, other] {
      expect title(shown) == ["Endless", "Deal 2"] and figure(shown, :score) == "0"
      expect bests(shown) == ["1,590"] and pictured(shown, ".current") == "7 of leaves"
      expect shown.is_disabled("Undo")
    }

    tab.reload()
  }

  expect looked_up(tab, "1") == "Deal 1's record: 10 cards left, 1,590 points. 1 deal has come out."
}

test "an Endless game of 84 moves is still Endless, with no closing beats and no record" {
  tab = open_second_browser()
  restore(tab, copy_backup(open_endless(game_a.then("54"))))
  expect title(tab) == ["Endless", "Deal 1"]
  expect figure(tab, :score) == "1,330" and figure(tab, :gaps) == "22"
  expect pictured(tab, ".current") == "7 of lotuses"
  rings = drawn_rings(tab)
  wait(10s)
  expect drawn_rings(tab) == rings
  expect looked_up(tab, "1") == "Deal 1 has no record yet. 0 deals have come out."
}

test "what isn't a whole backup is refused, stays in the box and changes nothing" {
  whole = backup_after_a_win()
  on_a_card = with_checksum("circles1/until_dawn/1/12/900/1-10-900/old")
  tab = open_second_browser()
  place_card(tab, "27")
  save = stored_save(tab)
  open_backup(tab)
  for text in ["", "undo", "\{}", whole[..whole.size / 2], whole[..whole.size - 1], on_a_card] {
    tab.type(box, text)
    expect not tab.is_visible(refusal)
    tab.click("Restore")
    expect tab.is_visible(refusal) and tab.value(box) == text and stored_save(tab) == save
  }

  tab.reload()
  expect title(tab) == ["Until dawn", "Deal 1"] and figure(tab, :score) == "30"
  expect bests(tab) == ["30", "none yet"] and figure(tab, :to_place) == "83"
}

// A won game's backup, as mail broke it.
const mailed: List<Text> = [
  "circles1/until_dawn/1/22341536371536232325161335112231471131232433431642",
  "231627361625174533364322364212455732253225144747442534343525545244313715",
  "5556273517442734432536114241542526346246362553/1590/1-10-1590/new/169736",
  "3988",
]

test "a backup that mail has wrapped is restored, and is shown as one line again" {
  (indent, line_end) = each(("", "\n"), ("", "\r\n"), ("\t", "\n"), ("", " "))
  tab = open_tab("/")
  restore(tab, mailed.map(line => "{indent}{line}").join(line_end))
  expect verdict(tab) == ["It came out!", "10 cards left at dawn", "1,590 points"]
  expect bests(tab) == ["1,590", "10 left, 1,590"]
  open_backup(tab)
  expect tab.value("Your backup") == mailed.join("") and tab.value("Your backup").size == 220
}

test "a wrapped backup that isn't whole is refused, and stays in the box with its line breaks" {
  tab = open_until_dawn(deal_1)
  place_card(tab, "27")
  for lines in [
    mailed[..3].map(line => line),
    [mailed[0], mailed[2], mailed[3]],
    [mailed[0], mailed[2], mailed[1], mailed[3]],
    mailed + mailed,
    mailed.map(line => "> {line}"),
    ["  ", "", " "],
  ] {
    paste_backup(tab, lines.join("\n"))
    tab.click("Restore")
    expect tab.is_visible(refusal) and tab.value(box) == lines.join("\n")
    tab.click("Close")
  }

  tab.reload()
  expect figure(tab, :score) == "30" and bests(tab) == ["30", "none yet"]
  expect figure(tab, :to_place) == "83"
}

// Deal 1 Until dawn, after game A and these moves.
fn backup_of_a(moves: Str) -> Text {
  write_backup(first_visit.with_game(game_a.then(moves).played(:until_dawn)))
}

test "an older backup brings back its game, but lowers no best score or record" {
  tab = open_until_dawn(game_a)
  tab.click(gap("53"))
  paste_backup(tab, backup_of_a("12"))
  expect tab.is_visible("Skip to the ending") and not tab.is_visible(warning)
  tab.click("Restore")
  for _ in 0..2 {
    expect tab.has_text(css(".ending"), "11 cards left") and not tab.is_visible("New record")
    expect bests(tab) == ["1,590", "10 left, 1,590"]
    tab.reload()
  }
}

test "after a restore, the backup lists this browser's records first, each at its better result" {
  tab = open_tab("/")
  records = `"records":[[7,{"cards_left":12,"score":980}]]}`
  save = `{"deal":1,"mode":"until_dawn","moves":[],"best_score":980,` + records
  store_save(tab, save)
  restore(tab, "circles1/until_dawn/1/27/1590/1-10-1590,7-12-900/old/3534037397")
  expect copy_backup(tab) == "circles1/until_dawn/1/27/1590/7-12-980,1-10-1590/old/3882329726"
}

test "a restored game that filled the circle opens at its ending, and Undo opens its last gap" {
  tab = open_tab("/")
  restore(
    tab,
    "circles1/until_dawn/1/111111161121212121213131132231112732313134/60//old/2745457277",
  )
  expect verdict(tab) == ["The circle is full", "Lost, with 21 cards left", "60 points"]
  expect figure(tab, :to_place) == "63" and bests(tab) == ["60", "none yet"]
  tab.click("Undo")
  expect pictured(tab, ".current") == "2 of lotuses" and figure(tab, :to_place) == "64"
  expect figure(tab, :score) == "60" and figure(tab, :gaps) == "1"
}

test "a restored game opens at its ending in each tab, though an ending had been put aside" {
  (tab, other) = (open_until_dawn(game_a.then("12")), open_tab("/"))
  for shown in [tab, other] { shown.click("See the rings") }
  restore(tab, backup_of_a("53"))
  for shown in [tab, other] { expect shown.has_text(css(".ending"), "1,590 points") }

  tab.click("See the rings")
  restore(tab, backup_of_a("53"))
  expect tab.is_visible(css(".ending"))
}

test "a refusal leaves a tried card and a coming beat alone, and a restore lets go of them" {
  tab = open_until_dawn(deal_1)
  for key in ["right", "f"] { tab.press(key) }
  shown = tab.screen()
  paste_backup(tab, "undo")
  for button in ["Restore", "Close"] { tab.click(button) }
  expect tab.screen() == shown and tab.is_visible("Back to now")
  restore(tab, backup_of_a(""))
  expect not tab.is_visible("Back to now") and marks(tab, "aim") == []
}

test "a tab that missed another's save says so, and restores at the next press" {
  tab = open_until_dawn(deal_1)
  paste_backup(tab, backup_of_a(""))
  newer = `{"deal":7,"best_score":2000,"records":[[1,{"cards_left":9,"score":900}]]}`
  store_save(tab, newer, is_heard: false)
  tab.click("Restore")
  expect tab.has_text(role(:alert), "nothing was restored") and title(tab) == ["Endless", "Deal 7"]
  tab.click("Restore")
  expect figure(tab, :score) == "1,330" and bests(tab) == ["2,000", "9 left, 900"]
}

test "a restore over a game that was set aside keeps that text, and ends the message" {
  tab = open_tab("/")
  store_save(tab, "nonsense")
  expect says(tab).contains("set aside")
  restore(tab, backup_of_a(""))
  expect not says(tab).contains("set aside")
  expect tab.stored(:unsent, "widening-circles.unread") == "nonsense"
}

test "typing in the box doesn't play the game or restore one" {
  tab = open_until_dawn(deal_1.then("27"))
  (save, shown) = (stored_save(tab), tab.screen())
  open_backup(tab)
  tab.focus(box)
  for key in ["u", "f", "b", "space", "enter", "left", "right", "up", "down"] { tab.press(key) }
  expect tab.value(box) == "ufb \n" and not tab.is_visible(refusal)
  tab.click("Close")
  expect (stored_save(tab), tab.screen()) == (save, shown)
}

test "keys restore a game and play on, and an Enter that's held or repeated changes nothing" {
  last_move = each("", "53")
  tab = open_until_dawn(deal_1)
  open_backup(tab)
  for _ in 0..2 { tab.press("tab") }
  expect tab.is_focused(box)
  tab.paste(box, backup_of_a(last_move))
  tab.press("tab")
  tab.key_down("enter")
  for _ in 0..3 { tab.key_repeat("enter") }
  tab.key_up("enter")
  tab.press("enter")
  expect tab.count(css("dialog")) == 0 and copy_backup(tab) == backup_of_a(last_move)
}

test "a double click on Restore places no card in the gap that's behind it" {
  set_time_limit(120s)
  tab = open_until_dawn(deal_1)
  paste_backup(tab, write_backup(Saved { mode: :until_dawn, moves: moves_of("27") }))
  tab.double_click("Restore")
  expect stock_figures(tab) == ["83", "4"]
}

test "a click selects the whole line, to copy by hand" {
  tab = open_until_dawn(game_a)
  open_backup(tab)
  tab.click("Your backup")
  tab.press("ctrl+c")
  tab.press_in(box, "ctrl+v")
  expect tab.value(box) == tab.value("Your backup")
}
