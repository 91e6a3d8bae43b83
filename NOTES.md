# Notes

## Open questions about the spec
- **Should the candidates, the list of bundles and the chair's rulings be sealed too?** The recount takes them from count.json. Someone who strikes out a candidate or a bundle there, and puts in the tallies that follow, changes the result without touching a sealed file. Meanwhile only an earlier sheet shows that, as README.md says.

## Rules that must always hold
1. In every round, the candidates' votes plus the exhausted and invalid ballots equal the ballots cast.
2. Nobody is eliminated, or elected, while a bundle is outstanding.
3. A result from an earlier round or a reassigned claim is never counted, and no result is counted twice.
4. My ballot counts for my highest choice who is still standing.
5. Only a weakest candidate is dropped, and only the chair of the meeting chooses between tied ones.
6. A tally is posted only after its teller has confirmed it.
7. A teller who leaves or crashes loses nothing that was posted, and doesn't hold up the others.
8. A tally that's counted is that of its own sealed bundle, for the candidates standing in that round.
9. The count never goes on once it's decided.
10. Each ballot line is one ballot, with its choices in the order written.
11. Every claim that ends without a result is recorded, and the record is kept.
12. Every tally on a printed sheet is what that bundle's sealed ballots give, for those standing in that round.
13. A teller only ever changes the count that they joined.

## Other rules
- The count ends as soon as one candidate has more than half of the votes still in play, which leaves out exhausted and invalid ballots. If no ballot is valid, nobody is elected.
- One unknown name, repeated name or skipped rank makes the whole ballot invalid, even if its first choice is clear.
- Every tie for last place goes to the chair of the meeting, even at no votes or between the last two. The chair drops one of the tied candidates, and the next round is counted.
- Anyone who may write to the count's folder may act as a teller or as the chair. Names are taken on trust.
- Names of candidates and bundles match whatever their case. A candidate's name can't contain `>`, begin with `#` or be `-`, and no name can have control characters. `open` also refuses a candidate named `(invalid)` or `(exhausted)`, though an older count that has one still works.
- A bundle is known by its file's name, so two can't share one. A bundle may be empty.
- `open` copies the bundles into the count's folder, and later edits to the originals change nothing. It lists each invalid ballot, and so does the teller's prompt in round 1. To correct a typing mistake, open a new count in another folder.
- `open` refuses a folder that already has a count, or in which it would overwrite a different file: a sealed/NAME that isn't that bundle, or a claims.lock that isn't empty.
- Each `open` makes a different count, even from the same input. A teller whose count has been replaced or removed exits with 1, and says which: at once if they were waiting, or else when they answer, whatever the answer is.
- A copy of a count's folder is the same count. So are two counts of the same input that were both opened before counts had ids. Stop the tellers before you put one in the other's place.
- A version from before ids can't read a count that has one.
- count.json and claims.lock can't be symbolic links, and `open` follows none inside the folder. The folder itself may be one.
- If a sealed copy has been altered, a teller who claims it stops with an error, and is recorded as having left. Each teller who is free then does the same, so the count stands still until the copy is restored.
- `sheet` reports the first bundle that isn't as it was sealed. If they all are, it reports the earliest round with a false tally, and the first such bundle in it. It doesn't check the tallies of the open round, which it doesn't show.
- One candidate is eliminated each round, even if several have no votes.
- A teller who answers no isn't offered that bundle again in that round, unless they leave and rejoin. Another teller's yes is enough to post it.
- The sheet lists each claim that was disputed, left or reassigned, once its round is over, and `status` lists those of the open round.
- The end of a teller's input counts as quit. If it comes during a wait, as a Ctrl-D may, they leave at the next tally.
- At a terminal, answers that were typed before a tally appeared are thrown away, even half-typed ones. Those from a pipe or a file are kept.
- A teller with nothing to claim waits, even through a tie, and exits when the count is over. Ctrl-C is safe at any time.
- A process that's suspended, as by Ctrl-Z, in the few milliseconds when it has the folder locked holds up every command but `sheet`, until it's resumed or killed.
- A reassigned bundle goes to whichever teller is free first. That may be the same one, under a new claim.
