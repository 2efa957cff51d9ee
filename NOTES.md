# Notes

## Open questions about the spec
- **May a question be asked again once it's answered?** I took "pays off only once" strictly, so no: an event that would raise the same question a second time is refused.
- **Does a stoker who slept through an answer learn it?** I decided not. They go on wondering and guessing, and a later event can't pay them for it.
- **What if the crew can't be kept going?** The night ends early, when the steam runs out. The tale, the account and the loose ends are still printed, as they are if the player quits.

## Rules that must always hold
1. A question closes only when an event really answers it.
2. A question pays off only once.
3. Stokers guess only from what was told while they were awake.
4. The loose ends at dawn are exactly the questions that were opened and never closed.
5. A line that the game refuses costs me nothing: no time passes, and the tale stays as it was.
6. The finished tale is the one that I told, and the account shows who was really asleep for each scene.
