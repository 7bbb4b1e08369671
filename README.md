# Widening Circles Patience

A patience game on rings that turn around a lamp, each at its own pace. Put the card that you've drawn in a gap, and every ring takes a step. Cards that line up in rank order along a spoke leave and score, and enough runs open a wider ring. There are two games: Until dawn, which can be won, and Endless.

It's a page of HTML and SVG, written in Stet. Stet's pages are experimental, and this one has only been tried in Chromium.

    stet run --watch    # serves the page, and prints its address
    stet test           # with --scripts, also those in test/, which need Python 3
    stet prove
    stet release        # writes the site to site/dist

## Playing

Point at a gap to try your card there, and click to place it. With a finger or a stylus, tap to try and tap again to place. With a keyboard, use the arrows and Enter. A gap glows if your card would make a run there, and choosing one of the seven coming beats turns the rings to it. Their counts aren't estimates, but a later card's run can break up a run that was shown, and so bring the end sooner. Where the next card's dashed mark falls on a glow, it sits below the points, so that both can be read. The ? button explains the rest.

A tap places a card only if it was already being tried in that gap when the touch began, and still is. Any other tap at most tries it, whatever is moving. A stylus that can hover also tries a card by pointing, as the mouse does, and then one tap places it.

In a high-contrast theme, light or dark, the rings keep a dark ground, so that what's drawn on them is as easy to see as usual.

Looking ahead and coming back never places a card or changes the game. After "Back to now", the next press of Enter or Space places the card that's being tried. Back in the present, a card that the mouse or a hovering stylus tried stays tried only while that is on its gap, and one that was tried with the keys or a tap stays.

The game, your records and your one best score for both games are kept in the browser, and outlast its crashing. A first visit plays deal 1 Until dawn, and a save from before there were two games is Endless. New game offers either game, with the current one chosen, and any numbered deal, or today's. Undo takes back one move for each press, as far as the deal, and doesn't lower the best score. There's no Redo, and Undo doesn't bring back a game that New game has replaced. All tabs share one game, and a tab that has missed another's save shows that save in place of making its own change.

A best score that can be read is never lowered or lost, even from a damaged save:

- If a save's game can't be read, it's set aside, and the page says so under the rings until the next save. That includes a game with any move that can't be played: onto a card, on a ring that isn't open, or after the game's last. Play starts from an earlier version's save if there is one, and otherwise from deal 1 Until dawn.
- Its best score is kept if the save is well-formed JSON, and the score is a whole number from 0 up that fits in 64 bits. Nothing is taken from a save that isn't well-formed.
- If only the best score is bad or missing, the game is kept, and its score becomes the best, or a record's score if that's higher.
- With either kind of damage, a higher best score in an earlier version's save is taken instead. A sound save takes nothing from that one.
- In a well-formed save, each record that can be read is kept, and a bad one costs nothing else. A record needs a deal, 0 to 41 cards and a score from 0 up. If the saved game has a result, that still counts for its deal.

### Taking your play to another browser

Choose Backup in New game, and copy the line that it shows. In the other browser, choose Backup, paste the line in the box and press Restore.

- **A backup** holds the game that's being played, the best score and the records, but not the sound setting. Copy says whether it worked. If another tab plays on, the line follows, and no longer says that it was copied.
- **A restored game is the very game that was backed up,** with the same rings, score and cards to come. If its last card is placed, it opens at its ending. Undo goes back through its moves as far as its deal, and doesn't undo the restore. It's saved like any other game, and shows in other tabs.
- **Restore replaces the game, but never lowers the best score or makes a record worse.** Where this browser has done better than the backup, or has a record that the backup lacks, that's kept. A friend's backup, or a made-up one, counts like any other. A restored ending says "New record" only if it did when it was backed up, and this browser had none as good.
- **Restore warns of replacing a game** just when New game does. A tab that has missed another's save restores nothing, says so, and keeps the text for another press.
- **Anything but a whole backup is refused,** and stays in the box. That includes one that's cut short, has a move that can't be played, or was changed on the way, which a checksum shows. Spaces, tabs and line breaks are ignored, inside it or around it, so mail may wrap it. A no-break space counts as a space, and a ">" that quotes a line doesn't.
- **Making a backup, pasting one or having text refused changes nothing.** Any closing beats go on meanwhile.

## The rules

- There are seven spokes. From the lamp outward, the rings step 1, −1, 2, −2, 3 and −3 spokes clockwise on each beat.
- Cards rank from 1 to 7, in four suits. The stock is one shuffled pack after another. Six cards from a spare pack start on the rings.
- A run is three or more neighboring cards on a spoke that count up or down by one. Ranks don't wrap around. Runs leave just after the rings step.
- If runs share a card, the longest leaves. **In a tie, the one nearer the lamp leaves.**
- Runs of three to six cards score 30, 80, 150 and 240, or double in one suit. A beat's points are multiplied by its number of runs.
- There are three rings at first, and another opens after 3, 10 and 20 runs. The game ends when a beat leaves no gap.
- Each run since the last ring opened lights one lamp on the rim, out of 3, then 7, then 10. Once the sixth ring is open, every lamp is lit.
- In both games, the ending can be put aside to see the rings, and brought back.

### Until dawn

Endless has only the rules above. Until dawn adds these:

- **The stock** is the deal's first three packs, after its usual opening: 84 cards to place, and 90 in all. No later card is shown or gets a mark.
- **Six closing beats** follow the last card's beat, one at a time. Runs leave, score and open rings as usual. Nothing can be tried or placed, and no coming beat can be chosen. A button skips to the ending, and so does reloading. Another tab goes straight to the ending.
- **The game comes out if 10 cards or fewer are then left,** and with more it's lost. A beat that leaves no gap, even the last card's, loses it at once, with no closing beats.
- **The coming beats** count no card as placed once the stock has run out, and "too late" and the glows follow those counts. Closing beats are marked, unless the gaps would run out before them. Trying the last card also says how many cards would be left and whether the game would come out, unless it fills the last gap.
- **Undo** takes back the last card and all of its closing beats with one press.
- **Each deal's record** is its best result, won or lost: fewest cards left, and then highest score. An equal result isn't a new record, and a full circle sets none. A result counts, for the record and the best score, from the moment the last card is placed, so New game no longer warns of replacing the game then. The ending says that a record is new, even after a reload.
- **A record never gets worse.** It outlasts Undo, new games, restores, reloads and play in another tab. The limit is going back to the version from before Until dawn, whose saves have no records: playing in that loses them. A record is shown while its deal is played Until dawn, and in New game, which also counts the deals that have come out.

## What's proved

These hold for every position. It isn't proved that the code never panics, or that dealing ends. The proofs cover the rules, and not the page around them: what it passes to the rules, what it draws, and how it decodes and stores a save are only tested.

- **Turning a ring never changes the order of its cards.** On a beat, each card either leaves in a run or lands where its ring's pace takes it, and none appears from nowhere (`turning_keeps_the_order`, `Circle.step`). Every ring moves, and no two move together (`each_ring_has_its_own_pace`). That the paces are those above is only tested.
- **The longest run wins a shared card, and then the one nearest the lamp.** Only runs leave, and no two that leave share a card. A run is passed over only if it loses a card to such a winner, and none is left standing (`runs_to_clear`, `a_run_is_in_rank_order`, `no_run_is_left_standing`).
- **Each run counts once, for its own cards.** It's listed once, with the cards that lie on its spoke and rings (`runs_on`). A move scores as the rules above say, with the suit and the multiplier (`points_for`, `Game.play`). Rings open at 3, 10 and 20 runs, and the number of runs still needed is right (`Circle`, `Circle.progress`).
- **Each run since the last ring opened lights one lamp,** out of 3, then 7, then 10 (`Circle.progress`). That every lamp is lit on six rings is only tested.
- **The preview comes true, until a later card leaves in a run.** Place the card that you tried, if any, and play on as you like. Each of the seven beats has the runs, points and number of gaps that were shown. The closing beats are those that were marked, and a beat is "too late" exactly when the game ends before it (`follow_preview`).
  - A later card is any that the preview didn't have. Its run can break up runs that were shown, and so leave fewer gaps than were counted. A tried card's own beat always comes true (`Game.play`).
  - Unless more cards are placed, no run lies beyond the seven beats (`no_run_lies_beyond_the_horizon`).
- **Countdowns and glows agree with the preview.** If no more cards are placed, a card stays on its ring until its countdown ends, and is gone from then on. One with no countdown stays for all seven beats (`a_countdown_comes_true`). A gap glows just if the card would leave in the preview of trying it there, and has that preview's beat and change in points (`a_glow_matches_the_preview`). Adding up a preview's points is only tested, as are the next card's dashed marks.
- **"This fills the last gap" is the sentence for a move exactly when that move's own beat ends the game** (`the_last_gap_is_announced`). The count of gaps is exact, and the game is over exactly when there's none, or its six closing beats have been danced (`Circle.gaps`, `Game.is_over`).
- **A move is accepted exactly when it names a gap, and there's a card to place.** It's then added to the game's moves, the deal and the kind of game stay the same, and the cards come in the order that was shown. A refused move changes nothing (`Game.play`).
- **A game's deal, kind and moves replay to that very game,** as far as its last card. Without the last move, they replay to the game as it was before that move and any closing beats (`reached`, `undo_takes_back_one_move`). A replay stops at the first illegal move (`Game.after`). That the page saves those moves, and that its Undo drops one, is only tested.
- **Until dawn's 90 cards are always accounted for.** Those still to place, those on the rings and those that have left in runs add up to 90 (`Game`, `Game.cards_to_place`, `Game.play_beat`). There's no card after the 84th, while Endless always has another, and never has a closing beat (`Game.card`, `Game`).
- **The game comes out exactly when its closing beats leave 10 cards or fewer.** Six closing beats follow a last card that leaves a gap. The result is the number of cards on the rings after the sixth, and the score. A full circle has no closing beats and no result (`Game.after_closing`, `Game.result_at_dawn`, `Result.comes_out`).
- **What's shown on trying the last card is what happens,** with no exception: each beat's runs, points and gaps, the cards left and the result (`the_last_card_comes_true`). Unless it warns of the last gap, the sentence says "come out" just if 10 or fewer would be left (`on_aim`). The number that it prints is only tested.
- **No save makes a deal's record worse, or the best score lower, than in the save that it follows.** A result becomes the record, and is called new, exactly when the deal has none as good, and it counts before the closing beats are shown (`Saved.with_game`, `enter`).
- **A saved game is read in full, or else marked as set aside.** It keeps its deal, its kind and all its moves exactly when each of them can be played (`read_save`). Finding those in the save's text, and showing the message, are only tested.
- **Falling back on an earlier version's save never lowers the best score.** Nor does it change a record, replace a game that could be read, or change an undamaged save (`Saved.backed_by`).
- **A backup restores the very game,** however it's wrapped and whatever the other browser had: the same deal, kind, moves, rings and score, and so the same cards to come. The restored best score and records are at least as good as those that were backed up (`a_backup_is_restored`). A backup that's cut short is always refused, wrapped or not (`a_cut_backup_is_refused`, `without_spaces`).
  - Both proofs are for saves with no score below 0 and no record above 41 cards. That the page has no others is only tested.
- **A restore never lowers the best score or makes a record worse, and makes none up.** The best score is the highest of this browser's, the backup's and the restored game's. Each record is at least as good as this browser's and the backup's, and is one of those or the restored game's result. That result is called a new record exactly when the backup calls it one, and this browser has none as good (`Saved.with_backup`).
  - It isn't proved that the restored game's result becomes a record if the backup lacks it. A backup that the page made already has that record, or a better one.

## What's only tested

- The paces, by examples and by playing whole games beside a separate, plain model.
- The points on the glowing gaps, beside that model on every beat of four long games. The next card's marks are compared with the next preview. Both are compared with the model as Until dawn's stock runs out.
- Shuffling, and that each deal gives the first card a run to make.
- The page itself, on three to six rings: the drawing of the present and of coming beats, the marks and that they don't cover each other, the figures, the words "too late" and the other sentences, the mouse, touch and keys, coming back to now, Undo, saving, damaged saves, the best score, two tabs at once and that neither writes over the other's save, keys that are held or pressed twice, and small screens. The test of a crash only takes away the storage that one may lose.
- Until dawn on the page: choosing a game, the pace of the closing beats, skipping them, the ending and putting it aside, showing records, and counting the deals that have come out.
- Backups on the page: that making one, pasting one or having one refused changes nothing, Copy, the warning, Undo after a restore, other tabs, the focus and phones. So is that the checksum shows a changed character, or lines that are lost or swapped. A browser's refusal to copy is faked.
- That a tap places only a card that was being tried there when it began: at moments all through the zoom, and while the keys, the mouse, the window or another tab change things. So is a stylus, which is emulated, and compared with the rules on a drawn series of taps and hovers.
- That the rings keep at least nine tenths of their usual contrast in Chromium's light and dark high-contrast themes, as measured in screenshots.
- How the page shows rare beats: rival runs that tie or don't, two runs on one spoke, and a run of six. site/src/rules/recordings.tests has real games that reach them. A change to the shuffle would break those, as it would players' saves.

No test checks how the animations look or how the sounds sound.

## What's checked at run time

- A save's deal and places have to be in range, its kind of game known and each of its moves legal, or its game is set aside. The next save keeps a copy of that text under the key "widening-circles.unread".
- Text is restored only if, apart from its spaces, it's just what the page would write for what was read from it, checksum included, its scores and records are in range, and all its moves can be played (`read_backup`). The checksum shows accidents, and doesn't stop anyone from making up a backup.
- A card can only be tried or put in a gap, and no index may be out of range or sum overflow. The code panics otherwise.

## The code

site/src/rules/ has the rules, with no vars or views. The promises that span several calls are in site/src/rules/proofs/ and site/src/proofs/, which the page never runs. session.stet holds the game that's being played, pacing.stet times its beats, outlook.stet derives the preview from it, and views/ draws them. save_slots.stet keeps the save in the browser, saves.stet reads a save and makes the next, backups.stet writes one as a line and reads it back, and aiming.stet has how a card is tried, let go and placed.

Stet's page tests finish each CSS transition at once, and have no stylus or high-contrast theme. So the scripts in test/ drive the built page in Chromium for those.

The page uses Stet's look, icons, dialog, tooltips and shortcuts. It leaves out three parts that might have fitted:

- extra/undo, since the saved list of moves is already the history, and outlasts a reload.
- widgets/toasts, since there's news on most beats, and one line under the rings gives it without covering anything. Copy and Restore answer beside their own fields.
- extra/data_table, since the coming beats are seven buttons in a fixed order, with nothing to sort or filter.
