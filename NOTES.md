# Notes

## Open questions about the spec
None.

## Rules that must always hold
1. In every round, the candidates' votes plus the exhausted and invalid ballots equal the ballots cast.
2. Nobody is eliminated, or elected, while a bundle is outstanding.
3. A result from an earlier round or a reassigned claim is never counted, and no result is counted twice.
4. My ballot counts for my highest choice who is still standing.
5. Only a weakest candidate is dropped, and only the chair of the meeting chooses between tied ones.
6. A tally is posted only after its teller has confirmed it.
7. A teller who leaves or crashes loses nothing that was posted, and doesn't hold up the others.
8. A tally that's counted is that of its own sealed bundle, by the readings in force, for the candidates standing in that round.
9. The count never goes on once it's decided, unless a ruling puts a ballot in another pile in a finished round.
10. Each ballot line is one ballot, with its choices in the order written.
11. Every claim that ends without a result is recorded, and the record is kept.
12. Every tally on a printed sheet is what that bundle's sealed ballots give, by the readings in force when that round ended, for those standing in it.
13. A teller only ever changes the count that they joined.
14. My ballot counts as it was sealed, unless a ruling on the sheet says otherwise.
15. No round ends while a challenge is open, and nothing set aside is ever counted.
16. Each sheet begins with the whole of every earlier one.
17. Nothing counted under a tie ruling that was taken back goes toward the result.
18. The sheet shows every tie ruling, and every taking back, in the order that they happened.
19. A ballot is never ruled to have just one choice unless the chair says `--only`.
20. In a new count, spellings that differ only as README.md lists name the same candidate, and no spelling names two.
21. A ballot reads the same throughout its count, unless the chair rules on it.

## Other rules
- The count ends as soon as one candidate has more than half of the votes still in play, which leaves out exhausted and invalid ballots. If no ballot is valid, nobody is elected.
- One unknown name, repeated name or skipped rank makes the whole ballot invalid, even if its first choice is clear.
- Every tie for last place goes to the chair of the meeting, even at no votes or between the last two. The chair drops one of the tied candidates, and the next round is counted.
- Anyone who may write to the count's folder may act as a teller or as the chair. Names are taken on trust.
- An i is the same with or without its dot even if it has an accent too, though that accent counts.
- Several byte-order marks at the start of a line, or of a RANKING, are ignored like one. A mark anywhere else counts, even after a leading space.
- A candidate's name can't contain `>`, begin with `#` or a byte-order mark, or be `-`, and no name can have control characters. `open` also refuses a candidate named `(invalid)` or `(exhausted)`, in any spelling, though an older count that has one still works.
- A bundle is known by its file's name, so two can't share one. A bundle may be empty.
- `open` copies the bundles into the count's folder, and later edits to the originals change nothing. It lists each invalid ballot, and so does the teller's prompt in round 1.
- `open` refuses a folder that already has a count, or in which it would overwrite a different file: a sealed/NAME that isn't that bundle, or a claims.lock that isn't empty.
- Each `open` makes a different count, even from the same input. A teller whose count has been replaced or removed exits with 1, and says which: at once if they were waiting, or else when they answer, whatever the answer is.
- A copy of a count's folder is the same count. So are two counts of the same input that were both opened before counts had ids. Stop the tellers before you put one in the other's place.
- An earlier version may refuse a count once this one has saved it.
- count.json and claims.lock can't be symbolic links, and `open` follows none inside the folder. The folder itself may be one.
- If a sealed copy has been altered, a teller who claims it stops with an error, and is recorded as having left. Each teller who is free then does the same, so the count stands still until the copy is restored.
- `sheet` reports the first bundle that isn't as it was sealed. If they all are, it reports the first round on the sheet with a false tally, even one that was set aside, and the first such bundle in it. It doesn't check the tallies of the open round, which it doesn't show.
- One candidate is eliminated each round, even if several have no votes.
- A teller who answers no isn't offered that bundle again in that round, unless they leave and rejoin, or the chair then rules on any ballot or takes back a tie ruling. Another teller's yes is enough to post it, unless one of its ballots is challenged.
- A no doesn't keep a teller from a bundle if, since that tally was shown, the bundle has had a challenge or a ruling, or the count has gone back.
- The sheet lists each claim that was disputed, left, reassigned or set aside, once its round is over or abandoned, and `status` lists those of the open round.
- The end of a teller's input counts as quit. If it comes during a wait, as a Ctrl-D may, they leave at the next tally.
- At a terminal, answers that were typed before a tally appeared are thrown away, even half-typed ones. Those from a pipe or a file are kept.
- A teller with nothing to claim waits, even through a tie, and exits when the count is over, even if a challenge is open. Ctrl-C is safe at any time.
- A process that's suspended, as by Ctrl-Z, in the few milliseconds when it has the folder locked holds up every command but `sheet`, until it's resumed or killed. `challenge` and `rule` keep it locked while they read their bundle.
- A reassigned bundle goes to whichever teller is free first. That may be the same one, under a new claim.
- The candidates, the list of bundles and the chair's rulings aren't sealed. An earlier sheet is their check.
- A ballot is quoted by its latest ruled reading, or else by its sealed line, which is trimmed and then has each control character, line separator or direction mark turned into a space.
- `challenge` and `rule` check the bundle's name, its sealed copy, the line and then the ranking or the challenge, and report the first that's wrong. A missing `--only` comes after all of those. A LINE of 0 or less "isn't a ballot". A RANKING that's empty, a comment or several lines "isn't a ballot line".
- A ballot has one open challenge at most, and can be challenged again after a ruling. `--stands` needs an open challenge, and keeps the ballot's latest reading.
- Every challenge or ruling sets aside its bundle's claim or posted tally in the open round, even if it changes no reading. Going back does so for every bundle, in the order that they were sealed.
- A late yes to a claim that was set aside is told so, however far the count has got since.
- While a challenge is open, `decide` says so before it looks at the name or for a tie.
- `undecide` takes back the latest tie ruling that stands, even while a challenge is open, and leaves the count at that tie. The tied round stands, as do readings and challenges. Later rounds, and the open round's claims and tallies, are set aside.
- If no tie ruling stands, `undecide` says "no tie ruling to take back", even if the count is over. If one stands in a count that's over, it says "the count is over, so its tie rulings can't be taken back". Both exit with 1, and change nothing.
- A tie ruling still stands if a ruling on a ballot only sends the count back to a round after the tied one. It can then be taken back, even if the count had been over.
