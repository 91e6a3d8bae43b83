# Notes

## Rules that must always hold
1. In every round, the candidates' votes plus the exhausted and invalid ballots equal the ballots cast.
2. No round ends, and nobody is eliminated or elected, while a bundle is outstanding or a challenge is open.
3. No result is counted twice. Nor is one counted if it's from an earlier round or a reassigned claim, or has been set aside, as is everything that was counted under a tie ruling that's taken back.
4. Each ballot line is one ballot, with its choices in the order written, and counts for the highest who is still standing.
5. Every tally that's counted, or printed on a sheet, is what its own bundle's ballots give for the candidates standing in that round. Each ballot reads as it was sealed, throughout its count, unless a ruling on the sheet gave it another reading before that round ended.
6. Only a weakest candidate is dropped, and only the chair of the meeting chooses between tied ones.
7. The count never goes on once it's decided, unless a ruling puts a ballot in another pile in a finished round.
8. A tally is posted only after its teller has confirmed it.
9. A teller who leaves or crashes loses nothing that was posted, and doesn't hold up the others.
10. Every claim that ends without a result is recorded, and the record is kept.
11. A teller only ever changes the count that they joined.
12. Each sheet begins with the whole of every earlier one, and shows every tie ruling and taking back in the order that they happened.
13. A ballot is never ruled to have just one choice unless the chair says `--only`.
14. In a new count, spellings that differ only as README.md lists name the same candidate, and no spelling names two.

## Other rules
### Names and ballots
- One unknown name, repeated name or skipped rank makes the whole ballot invalid, even if its first choice is clear. The teller's prompt only lists the invalid ballots in round 1.
- An i is the same with or without its dot even if it has an accent too, though that accent counts.
- Several byte-order marks at the start of a line, or of a ranking, are ignored like one. A mark anywhere else counts, even after a leading space.
- A candidate's name can't contain `>`, begin with `#` or a byte-order mark, or be `-`, and no name can have control characters. `open` also refuses a candidate named `(invalid)` or `(exhausted)`, in any spelling, though an older count that has one still works.
- A bundle is known by its file's name, and may be empty.

### The count's folder
- Once a count is open, edits to the original bundles change nothing.
- `open` refuses a folder that already has a count, or in which it would overwrite a different file: a sealed/NAME that isn't that bundle, or a claims.lock that isn't empty.
- Each `open` makes a different count, even from the same input. A teller whose count has been replaced or removed exits with 1, and says which: at once if they were waiting, or else when they answer, whatever the answer is.
- A copy of a count's folder is the same count. So are two counts of the same input that were both opened before counts had ids. Stop the tellers before you put one in the other's place.
- An earlier version may refuse a count once this one has saved it.
- count.json and claims.lock can't be symbolic links, and `open` follows none inside the folder. The folder itself may be one.
- Anyone who may write to the count's folder may act as a teller or as the chair. Names are taken on trust.
- A process that's suspended, as by Ctrl-Z, in the few milliseconds when it has the folder locked holds up every command but `sheet`, until it's resumed or killed. `challenge` and `rule` keep it locked while they read their bundle.

### Tellers
- A teller with nothing to claim waits, even through a tie, and exits when the count is over, even if a challenge is open. Ctrl-C is safe at any time.
- The end of a teller's input counts as quit. If it comes during a wait, as a Ctrl-D may, they leave at the next tally.
- At a terminal, answers that were typed before a tally appeared are thrown away, even half-typed ones. Those from a pipe or a file are kept.
- A teller who answers no isn't offered that bundle again in that round, unless they leave and rejoin, or the chair then rules on any ballot or takes back a tie ruling. Another teller's yes is enough to post it, unless one of its ballots is challenged.
- A no doesn't keep a teller from a bundle if, since that tally was shown, the bundle has had a challenge or a ruling, or the count has gone back.
- A late yes to a claim that was set aside is told so, however far the count has got since.
- A reassigned bundle goes to whichever teller is free first. That may be the same one, under a new claim.
- If a sealed copy has been altered, a teller who claims it stops with an error, and is recorded as having left. Each teller who is free then does the same, so the count stands still until the copy is restored.

### Rounds and ties
- If no ballot is valid, nobody is elected.
- One candidate is eliminated each round, even if several have no votes. Every tie for last place goes to the chair of the meeting, even at no votes or between the last two.
- While a challenge is open, `decide` says so before it looks at the name or for a tie. `undecide` still works.
- If no tie ruling stands, `undecide` says that there's none to take back, even if the count is over.
- A tie ruling still stands if a ruling on a ballot only sends the count back to a round after the tied one. It can then be taken back, even if the count had been over.

### Challenges and rulings
- A ballot has one open challenge at most, and can be challenged again after a ruling. `--stands` needs an open challenge, and keeps the ballot's latest reading.
- A ballot is quoted by its latest ruled reading, or else by its sealed line, which is trimmed and then has each control character, line separator or direction mark turned into a space.
- `challenge` and `rule` check the bundle's name, its sealed copy, the line and then the ranking or the challenge, and report the first that's wrong. A missing `--only` comes after all of those. A line of 0 or less "isn't a ballot". A ranking that's empty, a comment or several lines "isn't a ballot line".
- Going back sets aside every bundle's claim or posted tally in the open round, in the order that the bundles were sealed.

### The sheet
- The sheet lists each claim that was disputed, left, reassigned or set aside, once its round is over or abandoned, and `status` lists those of the open round.
- `sheet` reports the first bundle that isn't as it was sealed. If they all are, it reports the first round on the sheet with a false tally, and the first such bundle in it. It doesn't check the tallies of the open round, which it doesn't show.
