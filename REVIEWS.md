# Reviews

## 2027-01-09, after `cut` was added
No bug found.

### For the owner to decide
1. **The account can mark a stoker wrong whose only spoken guess was right.** With `--seed 1`, type `theft vera`, `clue rook`, `peril nell`, `vow jude nell`, `remind 2`, `remind 3`, `clue moss`, `clue moss`, `arrest rook vera` and `quit`. Dolly says "Rook took that sapphire" in scenes 2 and 7, and never names anyone else. It was Rook, yet the account says "Dolly, who cared about Jude, guessed 0 of 1 right." Finn, who only ever agreed with her, gets the same. Both had given up on the question, and were scored on a later guess that neither the remarks nor `questions` ever showed. README.md allows this, since a spoken guess stands only until its stoker gives up, but a player would take it for a miscount. Should the account score the last guess that the player could see, or leave out a question that was given up on?
2. **`reword` drops your old words without printing them.** Open a manuscript whose first scene is `stall: Fog came in.`, and type `reword 1`, as you might to see the scene before changing it. Your words are gone from the game and the file, and only the stock ones are printed. NOTES.md asks for the stock words here. But `back` and `cut` print what they remove so that you can type it again, and with `reword` you have only your terminal's scrollback. Should it print the old line too?

### What was tried
- 3,000 drawn nights on the built game, against a separate model of the questions, steam, alertness, naps, chart and loose ends. The model took twists from the screen, so about 700 nights were followed only as far as a twist in a scene that paid one stoker for two answers. Two nights with many naps were read in full, for remarks that gave away a missed scene.
- 24,000 cuts of those nights, one after another, with reminders and the player's own words, reopening the file each time. Each left the right file and the account of a straight telling, or named the first scene in the way and left the file alone. About 40% were refused because a later scene needed that one, and 0.3% for lack of steam, which bears on the open question in NOTES.md.
- Odd words: colons, words that look like commands, Unicode spaces, joiners, control characters and the limit of 1,000. Mistyped commands, huge scene numbers, and the least and greatest seeds.
- Manuscripts that were cut short, doubled, in UTF-16, or padded with 20 million blank lines. Ones reached by a link, a dangling link or a long or non-UTF-8 name, or used as the game's own input or output. Ones emptied, replaced or moved during play, and a save that ran out of room.
- 200 races between two games that cut at once, in which just one cut was shown and kept each time. 300 kills during a run of saves, after which the file always opened and had the last rewording shown.
- Not tried: a read-only file or folder, since the review ran as a user who may write anywhere.
