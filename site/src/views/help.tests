import test_tabs { css, open_tab }

test "the help states the rule for a shared card, and its pictures agree" with test_tabs {
  tab = open_tab("/")
  tab.click("How to play")
  expect tab.is_visible("In a tie, the one nearer the lamp leaves.")
  lit = [1, 2, 3].map(n => tab.texts(css("figure:nth-of-type({n}) .cleared")).join(""))
  expect lit == ["234", "5432", "345"]
  tab.click("Close")
  expect not tab.is_visible("In a tie, the one nearer the lamp leaves.")
}

test "the help warns that the end can come sooner than was shown" with test_tabs {
  tab = open_tab("/")
  tab.click("How to play")
  expect tab.has_text(
    css("dialog"),
    "A later card's run can break up a run that was shown, and so bring the end sooner.",
  )
}

test "the help explains both games, the goal and the records" with test_tabs {
  tab = open_tab("/")
  tab.click("How to play")
  for words in [
    "84 cards to place",
    "6 closing beats",
    "comes out if 10 cards or fewer are left",
    "fewest cards left, and then highest score",
    "Endless has no last card",
  ] {
    expect tab.has_text(css("dialog"), words)
  }
}

test "the help explains backups, and what Restore replaces and keeps" with test_tabs {
  tab = open_tab("/")
  tab.click("How to play")
  for words in ["Choose Backup in New game", "replaces the game", "better score or record"] {
    expect tab.has_text(css("dialog"), words)
  }
}
