# Reviews

## 2027-01-08, at f49bbb7
Two bugs. I found no wrong verdict and no wrongly written row, outside the gaps listed last.

### What I tried
All on the built program, in a terminal.
- 60 random sets of records against a model of my own: 900 verdicts, and 113 sales and renewals compared with the file. All agreed.
- Renewing twice, from two screens at once, at the end of the calendar, under another paper's reference, and with contracts.csv emptied while the prompt was open.
- Files with a BOM, CRLF, bare CRs, blank columns, no last newline, a repeated header, an unclosed quote, ditto marks, escape codes and a reference of 70,000 characters. A linked folder, a linked contracts.csv, and one with another group.
- Small terminals, long names, a click behind the prompt, several time zones, and keys typed ahead.
- Large records in several shapes: many features, many counties, and many years of one feature.

I didn't try a second user or a network drive.

### Bug 1: reloading or recording takes minutes when a feature has many rows
**Input.** Seven strips, each in 2,000 papers and renewed yearly for ten years, as `c` would leave them. That's 140,000 contracts, fewer than the 150,000 that README.md mentions. Run this in an empty folder:

    def write(name, *rows): open(f"{name}.csv", "w").write("\n".join(rows) + "\n")
    write("features", "feature,kind", *(f"Strip {f},comic" for f in range(7)))
    write("circulation", "paper,county,weekday,sunday",
          *(f"Paper {p},County {p},100,100" for p in range(2000)))
    write("contracts", "contract,feature,paper,editions,starts,ends,exclusive,limit",
          *(f"C-{f}-{p},Strip {f},Paper {p},both,{y}-01-01,{y}-12-31,none,"
            for y in range(2018, 2028) for f in range(7) for p in range(2000)))

Start with `--start 2027-02-01`, and press Enter and `r`. Then press `c` and Enter.

**Right answer.** A few seconds for each at most. The same files load in under half a second at the start.

**What it did.** The screen froze for 139 s at `r`, and for 227 s at Enter, on a busy machine. Similar records took 90 s and 196 s on an idle one. The answers were right. Twice the rows take over four times as long:

| Rows for one strip | Start | `r` | Enter on a renewal |
|-|-|-|-|
| 10,000 | under 0.5 s | 2.7 s | 5.6 s |
| 20,000 | under 0.5 s | 13 s | 26 s |
| 40,000 | under 0.5 s | 53 s | 130 s |

- Papers with many counties are slow too. With 20 papers in 3,200 counties each, and only 100 contracts, `r` took 8 s and Enter 15 s.
- Ctrl-C does nothing until the freeze ends.
- With 40,000 rows, two colleagues renewed for different papers at once. After about 190 s, one was told that contracts.csv "has changed since it was read", and that fair renewal wasn't recorded.

### Bug 2: a key pressed before a recording's answer appears wipes out "Not recorded"
**Input.** In the sample, with `--start 2027-02-01`, pick the Birchwood Bugle, select Capitol Notebook and press `c`. Then send two Enters together (`\r\r`). On large records a person has seconds in which to do that, since the prompt stays up unchanged while the program works. I also saw it on 150,000 contracts, with the Enters half a second apart.

**Right answer.** The salesperson gets to read that the renewal wasn't recorded, since the Star's C-109 would break its promise. The ticket has "If it can't be recorded, say why", and README.md has "the screen says so". A key that was pressed before there was a message can't mean that it has been read.

**What it did.** It wrote nothing, rightly, and opened the feature's page with no message. The page says "The customer has already bought it", of the old row, so it looks as if the renewal went through. On the sample the refusal was never sent to the terminal. On the large records it was drawn and at once erased. The salesperson may tell the paper that it's renewed, while the contract lapses.

### For the owner to decide
README.md or NOTES.md names each of these gaps, and each could hurt a user. All were tried on the sample, for the Courier. The first five load with no warning, and offer a feature that the Star's contract should block.
1. **A county spelled another way.** With the Star's "Alder" as "Alder Co.", Barnacle Bay is available.
2. **A total under another name.** So it is after adding `Harbor City Star,All counties,120000,160000`. "All counties" is what the program's own first screen calls the total.
3. **Two papers with one name.** So it is after adding a second Star, as `Harbor City Star,Faraway,200000,200000`.
4. **A row between stray quotes.** So it is if C-101 and the row above each have `"` as a note, their commas are followed by spaces, and C-101 starts on `1/1/2024`.
5. **A file cut short.** With contracts.csv cut after C-102, Marmalade is available.
6. **A spreadsheet saves over a sale.** After recording The Patient Gardener and saving the earlier file over it, `r` offers it again, and doesn't say that the row has gone.
7. **A reference that's a formula.** One that starts with `=` is written with no mark, so a spreadsheet may run it.

These follow the rules as written, but may not be what's wanted:

8. **Two counties with one name** count as one. If the Courier and the distant Ledger each have 12,000 copies in "All other", a 20% promise to the Ledger blocks the Courier.
9. **A reference that two papers share,** as in a chain's contract, loads. But neither paper can then be renewed under it.
10. **A contract with a weekday row and a Sunday row.** With both editions chosen, renewing twice gives the Sunday row two more years, and the weekday row none. The prompt names the edition, but nothing says that another row is left to lapse.

## 2027-01-08, second review, at 227f5e7
One bug, which is close to bug 2 above but has the opposite result. The code hasn't changed since that review, so its two bugs are still open. I looked where it didn't, and found no wrong verdict, damaged file or panic.

### What I tried
All on the built program, in a terminal.
- The folder replaced, deleted and restored while in use, and a link to it pointed elsewhere. Odd folder names, including one that isn't UTF-8. A contracts.csv with an ACL, another owner, or a hard link.
- A slow or failing disk, a limit on file size, and a colleague's program stopped and then killed while saving. Keys, SIGTERM and edits to the files during a save.
- 800 forms of contracts.csv, with odd beginnings, endings and notes. The 358 that loaded each took a renewal under a random Unicode reference, and kept their old bytes. Odd numbers, UTF-16, semicolons and NULs.
- 150 runs of 400 random keys, clicks and resizes, with dates at both ends of the calendar. They recorded 411 rows, and every file loaded afterwards. Pasting, Ctrl-Z, closing the terminal, pipes, and keys typed ahead of a refused reference.
- 50,000 features, a page of over 100,000 lines, a million empty rows, 16,384 columns, and 150,000 contracts whose holders have 150 counties each. The slowest key took under a second, but I didn't reload or record on that last set.

I didn't try a second user or a network drive either.

### Bug 3: Escape seems to cancel a renewal that's then recorded
**Input.** Take the records that `write_records` in test/national.py makes, which are the 150,000 contracts that README.md mentions, and add this line:

    R-1,Strip 0,Paper 5,weekday,2026-07-01,2027-06-30,none,

Start with `--start 2027-02-01`, pick Paper 5, select Strip 0, and press `c` and Enter. Half a second later the prompt is unchanged and still says "escape cancel", and nothing has been written. Press Escape.

**Right answer.** Either nothing is written, since the ticket says "Escape cancels" and the screen is offering that, or the salesperson gets to read that the renewal was recorded. The ticket has Enter "confirms the reference and the new last day".

**What it did.** About 3 s after Enter, it added `R-1,Strip 0,Paper 5,weekday,2027-07-01,2028-06-28,none,`. The confirmation showed for about a tenth of a second, and the program went back to "Pick a customer" with no message. It looks canceled, but the paper has another year on record.
- The same happens on the sample while a colleague's save is slow, and that wait can last 30 s.
- With Ctrl-C in place of Escape, the row is written about 2 s later, and the program exits with 130 and prints nothing.
- Correcting the reference in the prompt that's still showing, with Ctrl-U, `c-2` and Enter, recorded **two** years: the row above, and then `R-1-2,Strip 0,Paper 5,weekday,2028-06-29,2029-06-27,none,`. The second was recorded before its terms could be read.

### For the owner to decide
These carry on from the ten above. All were tried on the sample, for the Courier unless another paper is named. NOTES.md or README.md gives the rule behind the first three.

11. **A feature listed in two spellings.** With `Barnacle Bay.,comic` added to features.csv, "Barnacle Bay." is available though the Star's contract blocks "Barnacle Bay". Papers and counties that are so alike are refused.
12. **A paper that has closed, or dropped an edition.** If its copies are set to 0, a promise to it that ended in 1995 stops the program from starting. The ways round that are to alter the old contract, or to keep false figures, which leaves a closed paper on the list of customers.
13. **A hard-linked contracts.csv.** If two folders share the file that way, the first recording splits it in two with no warning. I sold The Patient Gardener to the Courier with a promise of 10% in one folder, and then to the Star in the other.
14. **"It isn't free before the sale ends" can mislead.** With a last day of 2027-12-31, Night Shift's page says that. Yet it's free for the sale's first seven months, and is available with a last day of 2027-08-31.
15. **A customer's own contract that ends within 90 days** isn't marked "Already bought" in the catalog, though NOTES.md says that it shows so. For the Bugle, its own Gravel Road reads "Soon free" and "Free from 2027-03-01", just as it does for a rival. Those are the contracts that are due for renewal.
16. **A new row goes below any empty rows** that a spreadsheet left at the end of contracts.csv, where it's easy to miss. With a whole sheet of them it was row 1,048,577, which is one more than Excel holds.
