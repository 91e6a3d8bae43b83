# tellers

Counts a ranked-ballot election in rounds, with any number of tellers working at once. Each teller runs a process that claims a bundle, shows its tally, and posts it once they confirm. Whoever posts a round's last bundle reconciles the totals, drops the weakest candidate and opens the next round. There's no server: the processes share a folder on one Linux machine.

Build it with `stet release -o out/tellers`, and put out/ on your PATH.

## A count
A bundle is a UTF-8 text file with a line for each ballot, best choice first. Write `-` for a blank paper. Empty lines, and those that begin with `#`, aren't ballots.

    printf 'Ann > Bo\nAnn\nBo > Ann\nCy > Bo\nCy > Bo > Ann\n-\n' > east
    printf 'Ann > Cy\nAnn\nAnn\nBo\nBo\nBo > Cy\nCy\n' > west
    tellers open chair --cast 13 -c Ann -c Bo -c Cy east west

`--cast` comes from the meeting's register, and the bundles have to hold exactly that many ballots. If a bundle has ballots, and just the same bytes as an earlier one, `open` and the sheet warn that it may be a copy. It's still counted, since small bundles can honestly be alike. Only exact copies are noticed, so one with its lines in another order, or with an added comment, isn't.

Each teller then joins from their own terminal, and answers yes, no or quit to each tally:

    tellers tell chair --as Pat

Observers can print the sheet at any time. It has every round that's over, and every challenge and ruling:

    tellers sheet chair

Here it ends with:

    Round 2
                   Before  Transfer  After
      Ann               5         0      5
      Bo                4        +2      6
      Cy                3        -3      0
      (exhausted)       0        +1      1
      (invalid)         1         0      1

      Bundle  Teller  From Cy to
      east    Pat     Bo 2
      west    Pat     (exhausted) 1

      Reconciled by Pat: 11 votes + 1 exhausted + 1 invalid = 13 cast.
      Bo is elected, with 6 of the 11 votes in play.

| When | Run |
|-|-|
| You want to see who has each bundle | `tellers status chair` |
| A teller has walked away from the prompt | `tellers reassign chair east` |
| The chair of the meeting has ruled on a tie | `tellers decide chair --drop Cy` |
| The chair dropped the wrong one of those tied | `tellers undecide chair` |
| You doubt how a ballot was typed | `tellers challenge chair east 4 --as Pat` |
| The chair rules that it says something else | `tellers rule chair east 4 --reads 'Cy > Ann'` |
| The chair rules that it has just one choice | `tellers rule chair east 4 --reads Cy --only` |
| The chair rejects the challenge | `tellers rule chair east 4 --stands` |
| A teller's process has died | Nothing. Their bundle goes to the next teller who is free |

A command exits with 1 if it's refused or fails, and with 2 for a mistake on its command line, such as repeating any option but `-c` or `--candidate`. NOTES.md has the finer rules.

Tellers with different logins all need to be able to write the folder and its files. So before you open the count, give its folder a group that they share:

    mkdir chair
    chgrp tellers chair
    chmod 2775 chair
    umask 002

The 2 in that mode gives new files the folder's group, and not your own. Later commands keep each file's mode and group, whatever the umask of whoever runs them.

## How names match
On ballots and in commands, the name of a candidate or a bundle matches whatever its case, the spaces around it, or whether an accent was typed as a separate character. Also:
- I, i, İ and ı are one letter.
- Any run of whitespace inside a name, such as a no-break space, is one space.
- The apostrophes ‘, ’ and ' are the same.

Accents and all other differences count, so `Ánn` isn't Ann, and `MaryLee` isn't Mary Lee. Names are printed as they were given to `open`, which refuses two that match. A byte-order mark at the start of any line is ignored, so Windows files can be joined.

A count that an earlier version opened keeps its old rules in every command, so that its tallies and sheets stay true. There, the three differences in that list count, and a byte-order mark is only ignored at the start of a file.

## Challenges and rulings
A ballot is known by its bundle and its line, counting from 1 and including comments and empty lines. Anyone may challenge one, even during a tie or once the count is over. Until the chair rules on it, nobody can claim its bundle and no tie can be decided. `status` ends with the open challenges.

`--reads` needs no challenge, and takes a valid ballot line, or `-` for a blank paper. The sealed bundle never changes, but tallies follow the ballot's latest reading. If that puts it in another pile in a round that's over, the count goes back to the earliest such round, which opens afresh for every bundle:

    The chair rules that east line 4, "Cy > Bo", reads "Cy > Ann".
    The count goes back to round 2.

That round and the later ones are set aside, with their eliminations, tie rulings and any winner. They stay on the sheet, and their replacements follow. If the count was over, its tellers have exited and need to join again.

Put quotes around a ranking, or the shell cuts it off at the first `>`. So that this can't go unnoticed, a ranking of just one name is refused without `--only`. With a longer ranking, `-` or `--stands`, `--only` does nothing.

Each challenge or ruling also sets aside its bundle's claim or posted tally in the open round, so that it's counted again. After any ruling, tellers are again offered the bundles that they said no to.

## Taking back a tie ruling
`undecide` takes back the latest tie ruling that still stands, and running it again takes back the one before. The count then waits at that tie for `decide`, and the sheet gains what it printed:

    The chair takes back the ruling that eliminated Bo.
    Bo and Cy are tied for last place. The chair of the meeting decides.

The tied round isn't counted again. Later rounds are set aside, with the open round's claims and tallies. Tellers carry on, and are again offered the bundles that they said no to. Readings and open challenges stay as they are.

It's refused once the count is over, so that the chair can't simply choose again after seeing who won. Only a ruling on a ballot reopens such a count.

## What a sheet vouches for
Before it prints anything, `sheet` checks each sealed bundle, and recounts it for every round that it shows, by the readings in force when that round ended. It refuses if a bundle is missing, unreadable or altered, or hasn't its recorded number of ballots, or if a saved tally differs from the recount. So observers have to be able to read the ballots in sealed/, which name no voter. `sheet` writes nothing and waits for nobody. The other commands don't recount, so the winner that `status` or `tell` names comes from count.json alone.

A forger who rewrites the bundles too is only caught by an earlier sheet's SHA-256s. The recount also takes count.json's word for the candidates, the list of bundles, whether names match by the old rules, the challenges and rulings, with what they quote, and the tellers' names. A forger who changes those, and puts in the tallies that follow, is likewise only caught by an earlier sheet. So print one as the count opens and after each ruling, and keep them. Every later sheet has to begin with just the same text.

## Limits
- Restoring a backup of count.json silently undoes all that came after it.
- If claims.lock is deleted, `tell` and `status` stop working. To mend that, stop the tellers, and put an empty file in its place.
- Anyone who can read the folder can hold its lock, and so stall the count.
- A command whose output can't be written exits with 1, though its change is saved. So look at `status` before you run it again.
- A false tally in count.json blocks the sheet for good, even once its round is set aside.
- If a teller says no after their bundle has been reassigned, the no isn't recorded.

## How the processes cooperate
The whole state is in count.json, which is changed under a lock on the folder, and replaced by a synced rename. A claim is a numbered ticket there. Its teller also locks that byte of claims.lock, which the kernel releases however the process ends, so no claim depends on a timeout. Tellers who are waiting sleep on inotify.

`open` gives each count a random id, and a teller compares it with the one that they joined before each change. Files are written through the handle of the folder that was locked, so nothing lands in another folder that has just taken its name.

## What's proved
These hold for the rules in src/count.stet and the modules that it uses. A round that has been set aside no longer eliminates or elects anyone.
- In every round, the candidates' votes plus the exhausted and invalid ballots equal the ballots cast, and each total is the sum of what was posted for the bundles.
- Nobody is eliminated or elected except by a round that has every bundle in it. A round ends just when its last bundle is posted, and that bundle's teller is recorded as having reconciled it.
- A result from an earlier round or a reassigned claim is refused and changes nothing. A claim that has been used or lost never becomes good again.
- A ballot, once it has been read, counts for its highest choice who is still standing. From one round to the next, only the eliminated candidate's pile shrinks.
- Whoever is eliminated was in last place, and ending a round eliminates nobody if last place is shared. The winner has more than half of the votes in play, and hasn't been eliminated.
- The count never goes on after a round with a majority, or with no votes. Whoever has had a majority is the winner, and it only ends without one if there are no votes. At a tie, the chair may drop any of those in last place, and nobody else.
- A claim that's put back is recorded with its teller, round, bundle and reason, and can't be posted afterwards. As many claims were issued as have lapsed, have been posted or are still held.
- While a challenge is open, no round ends, nobody is eliminated, and its bundle is neither claimed nor posted. A ballot can be challenged just when it has no open challenge, and ruled to stand just when it has one.
- After a challenge or a ruling, its bundle has no claim or tally in the open round. What it had is recorded, and a claim that was set aside can't be posted.
- A new reading sends the count back just when it moves the ballot to another pile in a round that's over, and then to the earliest such round, with every bundle waiting. Otherwise the rounds and the other bundles are left alone. Looking up the sealed ballot that the reading is compared with is only tested.
- A tie ruling can be taken back just when one stands and the count isn't over. The latest is taken back, which leaves the count at that tie, with just the rounds and eliminations that came before the ruling.
- No tally or claim that was made under a tie ruling counts once it's taken back. Readings and challenges are unchanged.
- Nothing but a new reading or a taking back undoes a round or an elimination, and only a new reading reopens a count that's over. For this rule and for taking back, it's only tested that having a winner makes a count over.
- A correct tally is never refused for not adding up, so long as the bundle's recorded size and its tally in the round before were correct too.

For reading a bundle, whose meaning is set out in src/notation.stet:
- Each line that isn't empty or a comment gives one ballot. In a new count, byte-order marks at its start are ignored. A valid ballot has just the candidates who are named, in the order written.
- A ballot is invalid, and its line is noted, just when it's blank, skips a rank, or has an unknown or repeated name.
- A count isn't opened with two candidates, or two bundles, whose names match, so no spelling names two.

These take Stet's unicode library on trust for what a space is. Which spellings match is only tested.

For the commands:
- A tally that's counted was made from a text that matches its bundle's seal (the SHA-256 that `open` recorded), for the candidates who are standing in that count and round. Each ballot in it counts by its latest ruled reading, or else as it was sealed, under that count's own rules for names.
- A tally is posted only after the prompt for that same tally has read an answer that was understood as yes.
- A teller's no is recorded as a dispute, their quit as leaving, and `reassign` as a reassignment, unless the claim was already lost. That record, or a posted tally, is saved before the command goes on.
- A teller only takes over a claim whose lock the kernel has reported free, and it's recorded as left.
- A teller only saves a count with the id, candidates and bundles that they found on joining. `open` makes each id from 16 fresh random bytes.
- Only `decide` breaks a tie, and only against the candidate that it finds for the name given.
- Only `undecide` takes back a tie ruling, though a new reading may set one aside with its round.
- Only `rule` changes a reading or closes a challenge. `--reads` gives its ranking to the line that it's given. That `challenge` and `--stands` act on the right ballot is only tested.
- A ballot is never ruled to have just one choice unless the command has `--only`.
- If `decide`, `undecide`, `challenge` or `rule` succeeds, its change has been saved.
- The sheet is written from a list of events, which has every round that stands, every challenge, ruling on a ballot and taking back, and each candidate whom the chair has ever dropped. It's only tested that they're in order, and that one that happens twice is listed twice.
- `open` only writes a file that it found to be missing, or to have the same bytes already.
- `sheet` writes no file.
- A save loses none of the rounds, eliminations, challenges, rulings or lapsed claims that were loaded once the folder was locked. A tally that was posted in the open round is kept, or else recorded as set aside. Nor does a save change the count's candidates, seals or rules for names.

The proofs about the commands share some gaps. These are only tested:
- that the lock keeps other processes out until the save, since each proof is about one process
- that the command line is passed on as it was typed, and count.json is loaded as it was saved
- that a seal covers the whole of a bundle's text, so that an altered bundle won't match
- that a command does its job whenever the rules allow it, and doesn't refuse, hang or panic

## What's checked as it runs
Each time count.json is read, it's refused unless its totals add up, its eliminations were of last-placed candidates and came before the count was decided, its claims add up to the number issued, no lapsed claim is still held, and no challenged bundle is claimed or posted. Rounds that were set aside are checked too, and whatever was taken back has to have been a tie ruling. Each time a bundle is read, it's refused unless it has the SHA-256 that it was sealed with. Before a teller posts, they check that the folder still has the same election, with the same candidates eliminated and the same rulings on their bundle. The proof that a counted tally comes from its own bundle rests on those last two checks.

Each time a sheet is printed, its tallies are compared with a recount. It's proved that no sheet is made unless every tally agrees with the recount, and that a correct tally is never called false. That recount is of a text that matches the bundle's seal, for those standing in the round, by the count's own rules for names and the rulings that come before it in the list of events.

## What's only tested
- Which words mean yes, no and quit, finding a candidate or a bundle by its name, and which reason is given for an invalid ballot.
- Which spellings of a name match, in new counts and older ones, and that an older count is recognized as one.
- That `open` records the size and SHA-256 of the files that it was given.
- Which bundles are pointed out as copies, and that `open` refuses a candidate who is named after a row of the sheet.
- The text of the prompt, `status` and the sheet, including that each lapsed claim is listed under its own round. The sheet's rounds are compared with following each paper by hand, in random elections.
- That the sheet has everything in the order that it happened, keeps the rounds that were set aside, and begins with the whole of every earlier one. It's compared with a clerk's record, under random challenges, rulings, takings back and answers.
- How a ballot is quoted, the prompt's invalid lines after a ruling, and when a teller is again offered a bundle that they said no to.
- Which fault `sheet` reports when there are several, and that it waits for nobody.
- That what was typed before a tally appeared can't confirm it, and that a teller whose process is paused is still asked. Those are tried at a real terminal.
- That a count runs to its end with the right result. It's compared with a count by hand, under random orders of claims, posts and reassignments.
- Locking, surviving a crash, waking and taking over from a teller who has gone. They're tested with simulated races, kills and power cuts, and with real processes and signals.
- That a save goes to the folder that was read, and what a teller says when their count is removed or replaced. The folder is swapped before each of a teller's file operations in turn.
- The mode and group of every file, after each kind of change and under several umasks. All the tests run under one login, so none has a second user open the files.

Eight tellers who answered at once counted a million ballots in 100 bundles, with ten candidates, in about 3 seconds. Each change rewrites count.json, so the time grows with the square of the number of bundles: 500 took 13 seconds. `sheet` recounts that million in under half a second, and `challenge` or `rule` takes a tenth of a second if they're all in one bundle. `undecide` reads no ballots, and takes a few milliseconds. Each time the count goes back, count.json keeps a copy of the rounds that it had.
