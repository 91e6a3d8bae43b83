# Reviews

## 2027-01-08, after `undecide` (82a7b10)
**No bug was found.**

### What was tried
All of it was run on the built program, with real processes.
- About 1,100 random counts, in 40,000 steps, against a separate count by hand. The steps were claims, late answers, kills, `reassign`, `decide`, `undecide`, challenges and rulings. Every prompt and result agreed, and each sheet began with the last.
- `decide`, `undecide` and `sheet` racing and killed, 600 times. Signals at a prompt and in a wait, answers pasted ahead at a terminal, and closed or full streams.
- count.json cut short, and with each of its numbers and lists altered. Nothing panicked, and no sheet named another winner. Links to the folder and inside it, a link pointed elsewhere during a prompt, a count inside a count, and a sheet fed to `open` and `tell`.
- Odd names of folders, bundles and candidates, Windows and old Mac line endings, and empty bundles.
- A million ballots in 1 or 100 bundles (5 s), 60 tellers (3 s), 40 candidates in 50 bundles (16 s), 1,000 bundles (28 s), and 1,500 challenges with 1,500 rulings (under 10 ms each).

Tellers with different logins weren't tried.

### For the owner to decide
These gaps are known or look deliberate, but each could hurt a user. The worst is first.

1. **`undecide` is too late as soon as someone is elected** (the open question in NOTES.md). In the ticket's own example, with Ann, Bo and Cy, that's the very next round. `decide --drop Bo` elects Ann, and `undecide` then says "the count is over, so its tie rulings can't be taken back", though dropping Cy would have elected Bo. Nor does the refusal stop a chair who has seen the winner: `rule chair east 2 --reads Bo` and then `--reads Ann` leave every ballot as it was, and the recount comes to the same tie. The sheet shows that as two rulings on a ballot. Should `undecide` reopen a count that's over?
2. **A forged quotation passes `sheet`.** In README.md's example, rule that east line 4 reads `Cy > Ann`, and recount, which elects Ann in place of Bo. Then change `"quoted"` in count.json to `Cy > Anne`. The sheet now shows a mere spelling correction, though the sealed line says `Cy > Bo`. Only a sheet printed in between, or reading sealed/, shows it. Should `sheet` check quotations too?
3. **Case isn't ignored for the Turkish ı and İ,** though NOTES.md says that names match whatever their case. With `-c Yılmaz -c Ann`, three ballots for `YILMAZ` and one for `Ann` elect Ann. `open` and the prompt do list all three as invalid. It's the same for a no-break space inside a name, a curly apostrophe for a straight one, and the invisible mark in the middle of two Windows files that were joined by `cat`. Should these match?
4. **A copy of a bundle that was saved with Windows line endings gets no warning,** and is counted twice if it's given in place of a bundle of the same size. Should copies be found by their ballots?
5. **`status` and `tell` announce a forged winner.** With "Ann" and "Bo" swapped in count.json, both say "Ann is elected." Only `sheet` refuses.
6. **Whoever holds the folder's lock stalls the count.** While another process had the folder open to read, with a shared lock on it, `challenge` was still waiting after 10 seconds. NOTES.md names a suspended teller, but this needs no right to write, so an observer could do it.
7. **`undecide` can exit with 1 after it has worked,** if its output can't be written, as in `undecide chair > /dev/full`. Running it again would take back the ruling before that one.

## 2027-01-08, a second look (a62eb77)
**Two small bugs were found.** Neither miscounts a ballot or loses a posted tally.

### Bugs
1. **A teller whose process is paused just as a tally appears can be thrown out.**
   - Input: run `tellers tell chair --as Pat` at a terminal, with a bundle free. Until the prompt appears, keep sending it SIGSTOP, waiting 60 ms, sending SIGCONT and waiting up to 0.3 ms. Nothing need be typed.
   - Right answer: it asks "Post this tally?", as it does after a pause at any other moment. Pat hasn't quit, and the input hasn't ended.
   - What it did: in 5 of 156 tries, it showed the tally and exited with 1, saying `tellers: standard input: it was stopped`. A single pause of 0.1 s, between the tally and its prompt, did the same in 1 of 861 tries, and `status` then said that the teller had left. It's rare: a real Ctrl-Z and `fg` never did it in 1,075 tries, nor did 14,000 prompts on an overloaded machine.
2. **A folder whose path ends in `/.` is refused.**
   - Input: open README.md's example, and run `tellers status chair/.`.
   - Right answer: the same as for `chair`, since it's the same folder. `.`, `chair/./` and `chair/sealed/..` all work, and so does `sheet chair/.`.
   - What it did: it exited with 1, saying `tellers: (an invalid path, such as one with a name that's empty, . or .., or contains a slash): the path or the operation is invalid`. So do `open`, `tell` and `challenge`.

### What was tried
All of it was run on the built program, in places that the first review doesn't list.
- Job control in a real shell: Ctrl-Z, `bg`, `fg`, `&`, Ctrl-\\, Ctrl-S, `tee`, `nohup` and a hang-up. A yes that was typed ahead never confirmed a tally, even with the teller paused or starved of processor time.
- Counts that four earlier versions had opened and half counted, with an old teller at a prompt during `undecide`. The old teller changed nothing, and each sheet began with the old version's.
- `open` killed and then raced by four more, 300 times. Each gave just one count, which ran to its end.
- Read-only files and folders, unreadable folders above and inside the count's, files with another owner, and a save that can't be written. Counts that were moved, archived, hard-linked or restored, and pipes in place of their files.
- Bundles from pipes, in UTF-16 or with a byte-order mark, or named after the count's own files. Odd line numbers, and options given twice.
- Ten full recounts of 100 bundles and ten candidates (the count took 1 s, and the tenth recount 10 s), ten `undecide`s in a row, and twelve observers running `status` nonstop (13 s in place of 1 s).

Tellers with different logins still weren't tried, since changing user isn't allowed here.

### For the owner to decide
These gaps are known or look deliberate, and are besides the seven above. The worst is first. Each uses README.md's example.

1. **Forgetting the quotes around a ranking gives a wrong ruling, with nothing on the screen.** In `rule chair east 4 --reads Cy > Bo`, the shell sends the output to a file named Bo. The ballot is ruled to read `Cy`, and the recount turns Bo's win into a tie. The sheet does show it. Should `rule` ask the chair to confirm?
2. **Restoring a backup of count.json silently undoes what came after it.** Copy it once Bo is elected, rule that east line 4 reads `Cy > Ann`, and recount, which elects Ann. Put the copy back, and `sheet` elects Bo, with no trace of the ruling. Likewise a reassigned teller who is still at the prompt gets "Posted." NOTES.md says to stop the tellers first, but README.md doesn't mention backups. Should it?
3. **One false tally blocks the sheet for good.** Once east is posted in round 1, change its `[2,1,2]` to `[1,2,2]` in count.json. The count runs to its end, and `sheet` refuses it. It still refuses after rulings have set that round aside and every bundle has been counted correctly, so the only cures are a new count or another edit. Should a false round that was set aside be shown with a warning?
4. **A candidate who is left out of `open` makes every ballot that ranks them invalid.** Without `-c Cy`, Ann is elected in place of Bo. `open` lists those lines, but doesn't say which name it didn't know. Should it?
5. **An option that's given twice takes its last value,** though `-c` adds each one. So `--reads Cy --reads Bo` rules that the ballot reads `Bo`, and in a tie `--drop Ann --drop Bo` drops Bo alone. Each prints what it did. Should they be refused?
6. **A teller's no isn't recorded if their bundle has just been reassigned.** They're told "Not posted. The bundle is left for another teller.", as usual, but the sheet only says that they "had the claim reassigned". Should observers see the objection?
7. **Deleting claims.lock, as if it were a stale lock, stops `tell` and `status`** with "no such file or folder". Making an empty one mends that, though nothing says so, and tellers who are still at a prompt are then taken to have left. Should the error say what to do?
