# Reviews

## 2027-01-09, after `cut` was added
No bug found.

### For the owner to decide
1. **The account can mark a stoker wrong whose only spoken guess was right.** With `--seed 1`, type `theft vera`, `clue rook`, `peril nell`, `vow jude nell`, `remind 2`, `remind 3`, `clue moss`, `clue moss`, `arrest rook vera` and `quit`. Dolly says "Rook took that sapphire" in scenes 2 and 7, and never names anyone else. It was Rook, yet the account says "Dolly, who cared about Jude, guessed 0 of 1 right." Finn, who only ever agreed with her, gets the same. Both had given up on the question, and were scored on a later guess that neither the remarks nor `questions` ever showed. README.md allows this, since a spoken guess stands only until its stoker gives up, but a player would take it for a miscount. Should the account score the last guess that the player could see, or leave out a question that was given up on?
2. **`reword` drops your old words without printing them.** Open a manuscript whose first scene is `stall: Fog came in.`, and type `reword 1`, as you might to see the scene before changing it. Your words are gone from the game and the file, and only the stock ones are printed. NOTES.md asks for the stock words here. But `back` and `cut` print what they remove so that you can type it again, and with `reword` you have only your terminal's scrollback. Should it print the old line too?

### What was tried
- 3,000 drawn nights on the built game, against a separate model of the questions, steam, alertness, naps, chart and loose ends. The model took twists from the screen, so about 700 nights were followed only as far as a twist in a scene that paid one stoker for two answers. Two nights with many naps were read in full, for remarks that gave away a missed scene.
- 24,000 cuts of those nights, one after another, with reminders and the player's own words, reopening the file each time. Each left the right file and the account of a straight telling, or named the first scene in the way and left the file alone. About 40% were refused because a later scene needed that one, and 0.3% for lack of steam, which bears on the open question in NOTES.md.
- Odd words: colons, words that look like commands, Unicode spaces, joiners, control characters and the limit of 1,000. Mistyped commands, huge scene numbers, and the least and greatest seeds.
- Manuscripts that were cut short, doubled, in UTF-16, or padded with 20 million blank lines. Ones reached by a link, a dangling link or a long or non-UTF-8 name, or used as the game's own input or output. Ones emptied, replaced or moved during play, and a save that ran out of room.
- 200 races between two games that cut at once, in which just one cut was shown and kept each time. 300 kills during a run of saves, after which the file always opened and had the last rewording shown.
- Not tried: a read-only file or folder, since the review ran as a user who may write anywhere.

## 2027-01-09, a second look
One small bug found. It loses nothing.

### Bug
1. **A `back` with a colon straight after it isn't told how to type it.** With `--seed 1`, type `theft vera` and then `back: 1`. The right answer is "Type: back, or back N   (Take back the last scene, or all from scene N.)", since NOTES.md says that a `reword`, a `back` or a `cut` that's mistyped is told how to type it. The game says "That's not an event. Type help for the list." So do `back:1` and `back:`, while `cut: 1`, `reword: 1` and `back : 1` each get their own usage.

### For the owner to decide
1. **A manuscript in a folder that you can't write opens, and the first scene then ends the game.** Put a writable file with `night 1` and `stall` in a folder of mode 555, open it with `--keep`, and type `stall: My words.` The game says that access is denied and exits 1. The file is unharmed, but those words are only in your scrollback. NOTES.md allows a save to fail later, yet a read-only file is refused on opening. Should this be too?
2. **The stock words can put someone in danger in two places, or blow them up and leave them alive.** With `--seed 1`:
   - `peril rook`, `disguise vera`, `escape rook`, `unmask rook vera` has Rook pinned in the sea cave while the stranger "took the room across from Vera's", and then says that the stranger was Rook. A theft and its arrest do the same. No one scene breaks rule 11, but the finished tale does put him elsewhere. Should such a culprit be refused, or is that the teller's business?
   - `betray rook vera`, `betray moss nell`, `revenge vera rook`, `revenge nell moss`, `death rook`, `remind 4` locks both men in "the powder store". The blast is "heard in three counties", and in the next scene Moss is still in there, watching the fuse. Should two traps at once have different places?
3. **Stokers boast of guesses that they never said.** With `--seed 1`, type `theft vera`, `love jude nell`, `remind 2` and `arrest rook vera`. Finn has said nothing of the theft, and cries "Yes! I said that!" NOTES.md lets a stoker keep a first guess to themselves, and `questions` did show his. On drawn nights, a third of the boasts "I said that", "Told you", "As I said" and "Didn't I say?" were of this kind. Should those be kept for a guess that was spoken?

### What was tried
- Permissions, which the last review left out, by running the game without root's power to override them: a read-only manuscript, a blank read-only one, a write-only one, one made read-only during play, and folders that can't be written or listed. Each was saved, or refused and left alone. A private file stays private. A save parts a file from its hard links, and writes afresh one that was deleted during play.
- A real terminal: Ctrl-D on an empty and a half-typed line, Ctrl-C, a hang-up, stopping and resuming, a resize, non-blocking input, an arrow key, pasted paragraphs, and the longest words.
- Every Unicode character, in the middle of a scene's words. Each came back unchanged or was refused as NOTES.md says, except that a tab becomes a space, as it should, and 128 private-use characters from U+10FE80 are refused too.
- The remarks on 20,000 drawn nights, against the rest of the screen. Spoken guesses matched `questions`, cheers and shouts matched the guess and the answer, each agreement had a guess to agree with, and no sleeper spoke. The words at dawn and each stoker's turning points matched the chart, and no line was wider than 79 columns.
- The account on 10,000 drawn nights, against a separate model of NOTES.md that took only the naps from the chart: the advice, the kind of reason for each nap, and how many guesses were settled. How many were right wasn't modeled.
- Odd options, such as `--keep -`, an empty name, a missing folder and an option given twice.
