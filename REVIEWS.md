# Reviews

## 2027-01-08, after `undecide` (82a7b10)
**No bug was found.**

### What was tried
All of it was run on the built program, with real processes.
- About 1,100 random counts, in 40,000 steps, against a separate count by hand. The steps were claims, late answers, kills, `reassign`, `decide`, `undecide`, challenges and rulings. Every prompt and result agreed, and each sheet began with the last.
- `decide`, `undecide` and `sheet` racing and killed, 600 times. Signals at a prompt and in a wait, answers pasted ahead at a terminal, and closed or full streams.
- count.json cut short, and with each of its numbers and lists altered. Nothing panicked, and no sheet named another winner. Links to the folder and inside it, a link pointed elsewhere during a prompt, a count inside a count, and a sheet fed to `open` and `tell`.
- Odd names of folders, bundles and candidates, Windows and old Mac line endings, and empty bundles.
- A million ballots in 1 or 100 bundles (5 s), 60 tellers (3 s), 40 candidates in 50 bundles (16 s), 1,000 bundles (28 s), and 1,500 challenges with 1,500 rulings (under 10 ms each).

Tellers with different logins weren't tried.

### For the owner to decide
These gaps are known or look deliberate, but each could hurt a user. The worst is first.

1. **`undecide` is too late as soon as someone is elected** (the open question in NOTES.md). In the ticket's own example, with Ann, Bo and Cy, that's the very next round. `decide --drop Bo` elects Ann, and `undecide` then says "the count is over, so its tie rulings can't be taken back", though dropping Cy would have elected Bo. Nor does the refusal stop a chair who has seen the winner: `rule chair east 2 --reads Bo` and then `--reads Ann` leave every ballot as it was, and the recount comes to the same tie. The sheet shows that as two rulings on a ballot. Should `undecide` reopen a count that's over?
2. **A forged quotation passes `sheet`.** In README.md's example, rule that east line 4 reads `Cy > Ann`, and recount, which elects Ann in place of Bo. Then change `"quoted"` in count.json to `Cy > Anne`. The sheet now shows a mere spelling correction, though the sealed line says `Cy > Bo`. Only a sheet printed in between, or reading sealed/, shows it. Should `sheet` check quotations too?
3. **Case isn't ignored for the Turkish ı and İ,** though NOTES.md says that names match whatever their case. With `-c Yılmaz -c Ann`, three ballots for `YILMAZ` and one for `Ann` elect Ann. `open` and the prompt do list all three as invalid. It's the same for a no-break space inside a name, a curly apostrophe for a straight one, and the invisible mark in the middle of two Windows files that were joined by `cat`. Should these match?
4. **A copy of a bundle that was saved with Windows line endings gets no warning,** and is counted twice if it's given in place of a bundle of the same size. Should copies be found by their ballots?
5. **`status` and `tell` announce a forged winner.** With "Ann" and "Bo" swapped in count.json, both say "Ann is elected." Only `sheet` refuses.
6. **Whoever holds the folder's lock stalls the count.** While another process had the folder open to read, with a shared lock on it, `challenge` was still waiting after 10 seconds. NOTES.md names a suspended teller, but this needs no right to write, so an observer could do it.
7. **`undecide` can exit with 1 after it has worked,** if its output can't be written, as in `undecide chair > /dev/full`. Running it again would take back the ruling before that one.
