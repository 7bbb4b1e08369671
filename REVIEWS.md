# Reviews

## 2027-01-08, at 12d16af

**No bug found.** Everything below was tried on the built page in Chromium, with touch emulated. No real phone or other browser was tried.

- **The rules,** beside a model written afresh from README.md: 280 positions from 56 restored games, on five deals and in both games, with moves, Undo and reloads. The rings, scores, coming beats, glows, last card's result and records all agreed.
- **Text to restore:** a backup with CRLF, tabs, no-break spaces or a byte order mark around it, and one that's quoted, capitalized, wrapped or pasted twice. Also half a move, an 85th card, a ring that isn't open, a repeated record, scores around 2^53 and 2^63, and a megabyte of other text.
- **Restoring:** twice, by a double click at six window sizes, over a game and then back again, during another tab's closing beats, just before killing the browser, and at five phone sizes. With storage full or blocked, the page says that it couldn't save.
- **Copy** told the truth with the clipboard allowed, denied, and on plain HTTP. Keys in the dialog didn't reach the game.
- **Size:** with an Endless game of 1,051 moves and 3,000 records, a restore, a move, an Undo and a reload each took under half a second.

### For the owner to decide

README.md allows each of these, but a player could be hurt by it.

1. **Should Restore keep this browser's better scores?** The ticket says that it gives "the backup's best score and records". With a best of 1,590, restoring a backup whose best is 30 leaves 1,590, and the record too. That loses nothing, but a friend's backup, or a made-up one, then stays for good. After one with a best of 9,223,372,036,854,775,807, no later restore could lower it.
2. **Should a line break inside a backup be ignored?** E-mail can wrap a long line, and a finished game's is over 200 characters. A backup with one break after its 20th character gets "That isn't a whole backup.", with no hint that taking the break out would mend it.
3. **Should records survive a save that's cut short?** With just the save's last character removed, a best of 1,590 and deal 1's record were both gone. The page says only that the game was set aside. I could cause this only by editing the save.
4. **Is it all right that a rollback to before Until dawn loses the records?** I served that page again, made one move and came back. Deal 1's record was gone with no message, and the game had become Endless. A tab that was merely left open on that page did no harm: it said that it couldn't save.

I also saw the preview's known exception: in deal 1, after 21 14 36, trying 17 shows a run on the third beat, but 17 and then 31 clears a run on the second, and none comes on the third. The help warns of this.
