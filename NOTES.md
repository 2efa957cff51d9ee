# Notes

## Rules that must always hold
1. A question closes only when an event really answers it.
2. A question pays off only once.
3. Stokers guess only from what was told while they were awake. One who sleeps through an answer never learns it. They go on wondering and guessing, until they hear a later event that would have answered the question too. Then they drop it, unpaid.
4. The loose ends at dawn are exactly the questions that were opened and never closed.
5. No question is raised twice in a night. "Will A marry B?" and "Will B marry A?" count as one question.
6. A line that the game refuses, be it an event or a revision, changes nothing in the game or in the manuscript, and no time passes.
7. A line under "To answer:" is accepted if I type it next, with some name for WHO. A line under "Not now:" is refused, but never because something was asked already. Once the night is over, neither is shown, even in the scene that ends it.
8. The night ends when the steam runs out. The tale, the account and the loose ends are still printed, as they are if I quit.
9. In the stock words, nobody in danger turns up somewhere else, during the night or in the finished tale. This speaks of each scene on its own.
10. The finished tale is the one that I told. Each scene reads as it did when I told it, or as I last reworded it, unless a cut has moved it since. Then it keeps my words, or gets the stock ones of its new place.
11. The account shows who was really asleep for each scene.
12. The account scores a guess just when the stoker heard the answer, and `questions` would have shown that guess right before it. So a question that they had given up on is left out, unless it was renewed.
13. However I got there, by going back, cutting, rewording or reopening, the night is exactly that of the scenes that now stand, told straight through: tale, gauges, guesses, remarks, question numbers, account and loose ends.
14. My words change nothing but how their own scene reads.
15. However the game stops, the manuscript is whole, holds every change that I was shown, and can be opened again.
16. A cut takes out that one scene and no other. The rest keep their order and my words.
17. No `back`, `cut` or `reword` takes away words of mine without printing them, once the change is saved (rule 15).

## Other rules

### Events and questions
- One event can answer several questions, and a first betrayal, an arrest or a revenge raises a new one too.
- An event that would ask a question a second time is refused. The exception is `betray A B` while A's vow to B is open, which answers the vow with a no and raises nothing. So it neither renews nor reopens the grudge, nor tells of it to a stoker who slept through the first betrayal.
- A death answers no to every vow, courtship and grudge that the dead one is part of, but solves no mystery. The dead can't act or be found guilty, so a mystery can outlive all its suspects.
- Only someone in danger can die. Until their danger is settled, they can vow, love, spurn and forgive, but can't rescue, betray, marry, take revenge, be unmasked or meet a second danger.
- Nobody marries twice, or marries after one of the two has spurned the other.
- `remind #N` is `remind N`, and is kept without its #. A scene's number takes no #.
- Under a newly raised question, and in `questions`, "To answer:" lists the usual answers that can be told at that moment, and is left out if there are none. Each of the others follows as "Not now: LINE (REASON)", with the refusal that it would get. For a line with WHO, that's "Everyone who could be WHO is dead or in danger."
- A line gets the first refusal that applies: it can't be read, the night is over, the event or the scene's number is refused, the words are.

### The numbers
- Steam starts at its maximum of 8, and changes each scene by the number of stokers awake, less three. At 0 the night is lost, even in the last scene.
- Alertness runs from 0 to 20, and starts at 12. A scene costs 3, then 4 from scene 9, and 5 from scene 17.
- Each scene, a stoker gains their care for the best question that they follow: 1, plus 2 if it's about their favorite, plus 1 if it's their kind of story.
- An answer pays that care, plus 1 for each two scenes waited (at most 3), plus 2 for a twist. It pays nothing in the very next scene, after the stoker has given up, or if they never heard the question.
- A twist is a wrong guess that had a reason in the tale. Its shout wakes the sleepers, too late to hear that scene.
- Finn gives up on a question after 4 scenes, Dolly and Olaf after 6, and Kwame after 8. The first clue or reminder that recalls it starts the count again, and later ones don't.
- Giving up on a question costs 2, and so does following more than four. Scenery, or a scene with nothing to wait for, costs 1.
- At 0 alertness a stoker sleeps through three scenes, and wakes at 8. A reminder tells them of a question that they slept through.

### What the stokers guess and say
- A clue counts only in the mysteries that the stoker had already heard of. Every betrayal that they hear counts, even a second one. They never suspect someone whose death they heard.
- A stoker says aloud only the most pressing thing on their mind, and may keep a first guess to themselves. But they always say so when they change their guess at a question that they follow, and they guess again when one that they had given up on is renewed.
- A misled stoker always shouts, even in mourning a favorite or just before nodding off.
- A stoker claims to have said, called or bet on an answer only if their last spoken guess at that question, or agreement with one, was that answer. Otherwise they cheer in words that claim only to have thought it. If a scene answers several questions, the cheer is for a twist, or else for the one that paid them most.
- A stoker says no more of the tale than was in the stock words of the scenes that they heard. A reminder doesn't name the avenger behind a trap or the theft behind a hanging, so neither does a stoker who heard only that. One who slept through a courtship doesn't say who the suitor was.

### The stock words
- A scene about someone who's in danger as it begins has words that suit any danger, unless it settles that danger, reminds us of it or names them only as the owner of something stolen. They don't put that person anywhere, have them do what a trapped person couldn't, or mention the danger.
- Each of the five has a trap of their own, whoever sets it and however often: the ice house for Vera, the powder store for Rook, the sawmill for Nell, the crypt for Moss and the bear pit for Jude. Its question names the avenger, and not the place.
- A second betrayal of one person by another is a different deed from the first. The deeds are selling secrets, forgery and perjury, however they're worded. It has the usual one of its place, or the next if that would be a repeat, even when the first is told in my own words (rule 14).

### The account
- The words at dawn go by how many times anyone nodded off, even in the last scene: never, once or twice, or more.
- A stoker who nodded off was "tired of waiting on" a question if they gave up on it in that scene, or on the first that they took up if there were several. Otherwise they were "lost among too many questions" if they were following more than four, then "with nothing happening" for scenery or a scene with nothing to wait for, and else "too long without a satisfying answer".
- A stoker leans in at a scene that gains them 3 or more. The answer that paid them most says why, and in a tie it's the one to the oldest question: "thoroughly misled" for a twist, "proud to have seen it coming" for a right guess, and else "taken by surprise".
- The advice names the fault that the crew met most often. A stoker's complaint counts only if the tale bears it out, so giving up on a question whose answer they slept through doesn't.

### My own words
- In `EVENT: WORDS`, WORDS is everything after the first colon, trimmed of any white space, with each run of spaces or tabs made one space. They replace all of the scene's stock sentences. Empty WORDS mean the stock ones.
- The limit on WORDS counts Unicode code points, once they've been tidied. They can't have a control character, a line or paragraph separator, a mark that changes the direction of text, or bytes that aren't UTF-8.
- Words are wrapped by their width on the screen. One that's wider than a row has a row to itself.

### Revising
- `back` prints `Took back N: LINE` for each scene, oldest first, and `cut` prints `Cut N: LINE`. The gauges follow, with no remarks. A `reword` first prints `Was N: LINE` if it drops or changes words of mine, and ones that are the same once they've been tidied haven't changed. LINE isn't wrapped, and is as the manuscript had it just before.
- After a cut, questions are numbered in the order that they're now raised. A reminder stays with its question, so its number in the manuscript may change.
- A refused cut names the first scene that couldn't be told, by the number that it has now: "Without that scene, scene N would be refused: REASON", or "Without that scene, the steam would run out before scene N." Steam that runs out in the last scene doesn't stop a cut.
- If a cut leaves the night over, "The night is over. You can go back, reword or quit." stands in place of the gauges, and all goes on as if that night had just been opened.
- A `reword`, a `back` or a `cut` that's mistyped, as in `reword 1 Rain.` with no colon, is told how to type it.

### The manuscript
- After `night N`, a save writes a line for each scene: the event in lower case with single spaces, and `: WORDS` if it has mine.
- A FILE that's missing, or has only blank lines, starts a new night and is written at once. Opening any other doesn't rewrite it. Each change writes all of it afresh, so blank lines and my own spacing last only until then.
- Lines are read as if typed, `night N` included. Blank lines, Windows line ends and a byte-order mark are allowed, and blank lines count toward a bad line's number.
- The first bad line gets `stokers: FILE line N: REASON`. REASON is what typing it would get, or "The night is over." for an event that comes too late. But a command that isn't an event gets "Only events belong in a manuscript.", and so does a `back`, `cut` or `reword` that's mistyped. A bad line is reported before a `--seed` that differs.
- A FILE that I may not write, or that's a folder, a pipe or a device, is refused on opening.

### How the game stops
- A night that's ended by a scene that I tell prints its account and exits. One that's opened when it's over refuses every event until `back` or `cut` leaves it unfinished, and prints its account on `quit` or the end of input.
- Ctrl-C, input that fails or a save that fails stops the game with no account. A change that couldn't be saved isn't shown.
- The exit code is 0 however the night ends, and 101 if the output can't be written. It's 1 if the input can't be read, or the manuscript has a bad line, can't be read or written, or was changed by an editor or a second game. It's 2 for a bad option, or a `--seed` that isn't the manuscript's night.
