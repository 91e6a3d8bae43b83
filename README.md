# tellers

This program counts an election in which voters rank the candidates, as a housing cooperative does to elect its chair. The ballots are typed into files called bundles, and any number of people, the tellers, count them at once from their own terminals. Observers get a sheet that traces every vote. There's no server: everyone shares a folder on one Linux machine.

The count goes in rounds. Each ballot counts for its highest choice who is still standing, and is called exhausted if it has none left. A candidate with more than half of the votes, leaving out exhausted and invalid ballots, is elected. Otherwise the candidate in last place is eliminated, and the next round begins. The chair of the meeting settles ties and doubtful ballots.

Build it with `stet release -o out/tellers`, and put out/ on your PATH.

## Running a count
First type up the ballots. A bundle is a UTF-8 text file with a line for each ballot, best choice first. Write `-` for a blank paper. Empty lines, and those that begin with `#`, aren't ballots. The lines below that begin with `$` are commands to type.

    $ printf 'Ann > Bo\nAnn\nBo > Ann\nCy > Bo\nCy > Bo > Ann\n-\n' > east
    $ printf 'Ann > Cy\nAnn\nAnn\nBo\nBo\nBo > Cy\nCy\n' > west

Then open the count in a new folder, which is named chair here. Give each candidate with `-c`, and the number of ballots in the meeting's register with `--cast`. The bundles have to hold exactly that many.

    $ tellers open chair --cast 13 -c Ann -c Bo -c Cy east west
    east: line 6 is invalid, as it's blank
    Sealed 13 ballots in 2 bundles. Round 1 is open.

That seals each bundle: it copies the file into the folder, and records its SHA-256, so that any later change is noticed.

Each teller now joins. The program claims a bundle for them, so that nobody else counts it, and shows its tally. They answer `yes` to post that tally, `no` to leave the bundle for another teller, or `quit`. Here Pat is the only teller, and answers yes four times:

    $ tellers tell chair --as Pat

    Round 1, bundle east: 6 ballots
      Ann          2
      Bo           1
      Cy           2
      (exhausted)  0
      (invalid)    1
      line 6 is invalid, as it's blank
    Post this tally? (yes, no or quit) yes
    Posted.

    Round 1, bundle west: 7 ballots
      Ann          3
      Bo           3
      Cy           1
      (exhausted)  0
      (invalid)    0
    Post this tally? (yes, no or quit) yes
    Posted.
    That was the last bundle of round 1. Its totals account for the 13 ballots cast.
    Cy is eliminated. Round 2 is open.

    Round 2, bundle east: 6 ballots
      Ann          2
      Bo           3
      (exhausted)  0
      (invalid)    1
    Post this tally? (yes, no or quit) yes
    Posted.

    Round 2, bundle west: 7 ballots
      Ann          3
      Bo           3
      (exhausted)  1
      (invalid)    0
    Post this tally? (yes, no or quit) yes
    Posted.
    That was the last bundle of round 2. Its totals account for the 13 ballots cast.
    Bo is elected.

Observers can print the sheet at any time. It has every round that's over, and every challenge and ruling. This one ends with round 2:

    $ tellers sheet chair | tail -n 14
    Round 2
                   Before  Transfer  After
      Ann               5         0      5
      Bo                4        +2      6
      Cy                3        -3      0
      (exhausted)       0        +1      1
      (invalid)         1         0      1

      Bundle  Teller  From Cy to
      east    Pat     Bo 2
      west    Pat     (exhausted) 1

      Reconciled by Pat: 11 votes + 1 exhausted + 1 invalid = 13 cast.
      Bo is elected, with 6 of the 11 votes in play.

The other commands are for when a count doesn't go so smoothly.

| When | Run |
|-|-|
| You want to see who has each bundle | `tellers status chair` |
| A teller has walked away from the prompt | `tellers reassign chair east` |
| A teller's process has died | Nothing. Their bundle goes to the next teller who is free |
| The chair has ruled on a tie for last place | `tellers decide chair --drop Cy` |
| The chair dropped the wrong one of those tied | `tellers undecide chair` |
| You doubt how a ballot was typed | `tellers challenge chair east 4 --as Pat` |
| The chair rejects the challenge | `tellers rule chair east 4 --stands` |
| The chair rules that the ballot says something else | `tellers rule chair east 4 --reads 'Cy > Ann'` |
| The chair rules that it has just one choice | `tellers rule chair east 4 --reads Cy --only` |

A command exits with 1 if it's refused or fails, and with 2 for a mistake on its command line, such as repeating any option but `-c` or `--candidate`. NOTES.md has the finer rules.

## Tellers with different logins
They all need to be able to write the folder and its files. So before you open the count, give its folder a group that they share, such as one named tellers:

    mkdir chair
    chgrp tellers chair
    chmod 2775 chair
    umask 002

The 2 in that mode gives new files the folder's group, and not your own. Later commands keep each file's mode and group, whatever the umask of whoever runs them.

## How names match
On ballots and in commands, the name of a candidate or a bundle matches whatever its case, the spaces around it, or whether an accent was typed as a separate character. Also:
- I, i, İ and ı are one letter.
- Any run of whitespace inside a name, such as a no-break space, is one space.
- The apostrophes ‘, ’ and ' are the same.

Accents and all other differences count, so `Ánn` isn't Ann, and `MaryLee` isn't Mary Lee. `open` refuses two names that match. Every command, `reassign` included, prints a name as it was given to `open`. Some Windows editors begin a file with an invisible byte-order mark. That's ignored at the start of any line, so such files can be joined.

A count that an earlier version opened keeps its old rules in every command, so that its tallies and sheets stay true. There, the three differences in that list count, and a byte-order mark is only ignored at the start of a file.

## Challenges and rulings
A ballot is known by its bundle and its line, counting from 1 and including comments and empty lines. Anyone may challenge one, even during a tie or once the count is over. Until the chair rules on it, nobody can claim its bundle and no tie can be decided. `status` ends with the open challenges.

Each challenge or ruling sets aside any claim on that bundle, or tally of it, in the open round. What's set aside is recorded but never counted, and the bundle is offered to the tellers again.

`--reads` gives a ballot a new reading, and needs no challenge. It takes a valid ballot line, or `-` for a blank paper. The sealed bundle never changes, but tallies follow the ballot's latest reading. If that changes how the ballot counted in a round that's over, the count goes back to the earliest such round, which opens afresh for every bundle. In the count above:

    $ tellers rule chair east 4 --reads 'Cy > Ann'
    The chair rules that east line 4, "Cy > Bo", reads "Cy > Ann".
    The count goes back to round 2.

That round and the later ones are set aside, with their eliminations, tie rulings and any winner. They stay on the sheet, and their replacements follow. If the count was over, its tellers have exited and need to join again.

Put quotes around a ranking, or the shell cuts it off at the first `>`. So that this can't go unnoticed, a ranking of just one name is refused without `--only`. With a longer ranking, `-` or `--stands`, `--only` does nothing.

## Taking back a tie ruling
`undecide` takes back the latest tie ruling that still stands, and running it again takes back the one before. The count then waits at that tie for `decide`, and the sheet says what was taken back.

The tied round isn't counted again. Later rounds are set aside, with the open round's claims and tallies. Tellers carry on, and readings and open challenges stay as they are.

It's refused once the count is over, so that the chair can't simply choose again after seeing who won. Only a ruling on a ballot reopens such a count.

## What a sheet vouches for
The state of a count is in the file count.json, in its folder. `sheet` doesn't take that file's tallies on trust. Before it prints anything, it checks each sealed bundle, and recounts it for every round that it shows, by the readings in force when that round ended. It refuses if a bundle is missing, unreadable or altered, or hasn't its recorded number of ballots, or if a saved tally differs from the recount. So observers have to be able to read the ballots in sealed/, which name no voter. `sheet` writes nothing and waits for nobody. The other commands don't recount, so the winner that `status` or `tell` names comes from count.json alone.

The recount does take count.json's word for the candidates, the list of bundles and their SHA-256s, whether names match by the old rules, the challenges and rulings, with what they quote, and the tellers' names. A forger who changes those, and puts in the bundles and tallies that follow, is only caught by an earlier sheet. So print one as the count opens and after each ruling, and keep them. Every later sheet has to begin with just the same text.

If a bundle has ballots, and just the same bytes as an earlier one, `open` and the sheet warn that it may be a copy. It's still counted, since small bundles can honestly be alike. A copy with its lines in another order, or with an added comment, isn't noticed.

## Limits
- Restoring a backup of count.json silently undoes all that came after it.
- If the folder's claims.lock is deleted, `tell` and `status` stop working. To mend that, stop the tellers, and put an empty file in its place.
- Anyone who can read the folder can hold its lock, and so stall the count.
- A command whose output can't be written exits with 1, though its change is saved. So look at `status` before you run it again.
- A false tally in count.json blocks the sheet for good, even once its round is set aside.
- If a teller says no after their bundle has been reassigned, the no isn't recorded.
- A million ballots in 100 bundles take a few seconds to count, if the tellers answer at once, and under a second to recount for the sheet. Each change rewrites count.json, so the time grows with the square of the number of bundles. That file also grows each time the count goes back.

## What's proved, and what's only tested
The program is written in Stet, whose compiler proves these for every input:
- In every round, the votes plus the exhausted and invalid ballots equal the ballots cast, and each total is the sum of the bundles' tallies.
- No round ends while a bundle is outstanding or a challenge is open. Nobody is eliminated or elected except after a round has ended.
- A tally is never counted if its claim is from an earlier round, or was reassigned or set aside.
- Each ballot line gives one ballot. A valid one counts for the first candidate on it who is still standing.
- Whoever is eliminated was in last place, and only `decide` breaks a tie. The winner has more than half of the votes.
- A tally is only posted after its own prompt has read an answer that was understood as yes.
- Only `rule` changes how a ballot reads, and never to one name without `--only`. The count then goes back just when the old and new readings count differently in a round that's over. Looking up the sealed ballot for that is only tested.
- Only `undecide` takes back a tie ruling. It takes back the latest, and nothing that was counted under that ruling still counts.
- Saving a change loses no round, challenge or ruling that had been loaded, and a teller only saves the count that they joined.

Other things are checked as it runs. A count.json whose totals, eliminations or claims break the rules is refused, and so is a bundle that doesn't match its seal. Before a teller posts, the program checks that the count and its rulings are still the ones that the tally was made for. Given those checks, it's proved that each tally that's counted comes from a text that matches its own bundle's seal. It's also proved that no sheet is printed unless its recount agrees.

The proofs are about one process at a time, and don't show that a command never refuses, hangs or crashes. These things are only tested:
- Tellers can work at once, and a count survives kills and power cuts. The tests use simulated faults, and real processes and signals.
- A count runs to its end with the right result, and its sheet tells everything in order. Random elections are compared with simple models, which count them as a person would.
- The command line, the teller's answers and count.json are read correctly, and so are the different spellings of a name.
- `open` seals the whole of each bundle, and points out copies.
- Keys that were typed before a tally appeared can't confirm it.
- The prompt, `status` and the sheet print the right text.
- Files keep their modes and groups. No test uses a second login.

## Working on the code
The rules of the count are in src/count.stet, which uses no files. src/store.stet keeps count.json, which it changes under a lock on the folder, and replaces by a synced rename. A teller also locks one byte of claims.lock for as long as they have a claim. The kernel releases that however the process ends, so no claim depends on a timeout.

Most modules have their tests beside them. Those in src/scenes/ run the whole program on a simulated machine, with a file for each subject, and the scripts in test/ run the built program. Before a change lands, it has to pass `stet prove --thorough` and `stet test --thorough --scripts`.
