# Notes

## Open questions about the spec
SPEC.md is a short brief. These are for the owner, and each says what the program does meanwhile.

- **When does the count end?** As soon as one candidate has more than half of the votes still in play, which leaves out exhausted and invalid ballots. If no ballot is valid, nobody is elected.
- **Is a partly wrong ballot invalid?** Yes. One unknown name, repeated name or skipped rank makes the whole ballot invalid, even if its first choice is clear. Some by-laws would count it up to the mistake.
- **Which ties go to the chair of the meeting?** Every tie for last place, even at no votes or between the last two. The chair drops one of the tied candidates, and the next round is counted.
- **Who may act as a teller or as the chair?** Anyone who may write to the count's folder. Names are taken on trust.

## Rules that must always hold
1. In every round, the candidates' votes plus the exhausted and invalid ballots equal the ballots cast.
2. Nobody is eliminated, or elected, while a bundle is outstanding.
3. A result from an earlier round or a reassigned claim is never counted, and no result is counted twice.
4. My ballot counts for my highest choice who is still standing.
5. Only a weakest candidate is dropped, and only the chair of the meeting chooses between tied ones.
6. A tally is posted only after its teller has confirmed it.
7. A teller who leaves or crashes loses nothing that was posted, and doesn't hold up the others.
