# Notes

## Rules that must always hold
1. I'm never offered a feature if selling it would break a contract on any day of the sale, even a contract that starts later.
2. A feature isn't kept from me unless a contract really is in the way, by its own terms or by my promise, and opening it shows me every such contract.
3. A promise that covers only Sunday editions never blocks a weekday sale.
4. Overlap is worked out from whole copies sold. Rounding never decides a sale.
5. The day that I'm told a feature comes free is the first on which the whole sale could start. If I move the start to that day, it's available, and it isn't for any start in between.
6. A row in my files that can't be understood is pointed out. It's never skipped, since it could be a promise.
7. After a reload fails, no screen shows the earlier records without saying so.
8. A last day that I typed changes only when I change it.
9. A sale or a renewal that I record breaks no contract in the files, and none of them breaks its promise, even if a colleague records a sale with this program at the same moment.
10. Recording adds one whole row that reads back as the sale or the renewal that I confirmed, or changes nothing. No other row is lost or altered.
11. The lowest limit that I'm shown makes the feature available, and no lower one does.
12. A renewal leaves no day between the old row and the new one, and has the old row's feature, paper, editions and promise.
13. Renewing changes neither the old row, nor the editions, dates and promise of the sale on my screen.
14. No key that I press before a recording's outcome is shown can hide that outcome, or record anything more.
15. Reloading and recording take time in proportion to the size of my files. If a page is open, building it again may also take as long as opening it did.
16. A customer's own contract blocks selling it the same feature in the same edition on the same days. The reason then always begins "Already bought", whatever else is in the way.

## Other rules
### Judging a sale
- An overlap exactly at the limit is allowed. Only more than the limit blocks, so a limit of 0 blocks at the first shared copy.
- There are two editions, weekday and Sunday. Saturday is a weekday.
- The same circulation figures are used for every date.
- A customer's own promise never blocks it.
- Another paper's contract breaks the sale's promise by carrying the feature in one of the sale's editions on any of its days, if the two papers share more than the limit. What that contract itself promises doesn't matter.
- A customer can only be sold editions in which it has copies on record. That goes for a renewal too.
- A limit has at most two decimals. A percentage on the screen is rounded up to two.

### Dates and the promise
- The dates and the limit stay through changes of editions and customer, reloads and recordings, and the limit through changes of dates. The dates may be in the past.
- A term from `t` moves with the start, and is shown in weeks. After a typed last day, `t` picks the shortest term that's longer than the sale.
- With a typed last day, the sale's length is shown in days, and a start after it is refused. A feature then comes free on the first day from which the sale could run to that day, and is blocked if there's none.
- A last day of 9999-12-31 means no end, in a sale, a renewal or any row.

### Recording
- The files that a sale or a renewal is judged on at Enter become the records on the screen, even if it's refused. After that or a reload, your sale stays on the screen unless the customer's copies for it are gone.
- A reference is refused if it's blank, or if another paper has it on any row, even an expired one. It's compared as names are, and written without extra spaces or invisible characters. A refused reference stays in the prompt, to be corrected.
- The new row ends as the file's first line does. Its cells aren't marked for spreadsheets, so one may take a reference that starts with = for a formula.
- From Enter until there's an outcome, which takes at least a tenth of a second, the screen says that it's recording. Keys other than Ctrl-C do nothing, then or later. That includes Ctrl-Z, clicks and pastes.
- An outcome stays on the screen through Enter and Escape, and any other key clears it.
- Ctrl-C stops a recording that hasn't saved yet. It prints the outcome on standard output, and so does a signal such as SIGTERM. Both also print an outcome that was still on the screen.
- Recording waits up to 30 seconds for a colleague's recording to finish, and then says that the file is busy.
- If the disk fails once the new file is in place, the screen says that the row is there but may not last. If the file can't be read to tell, it says that the sale may have been recorded.

### Renewing
- If two of the customer's rows end on the same day, the one lower in the file is renewed. The term and the limit on the screen play no part, and the old reference is offered, to keep or change.
- There's nothing to renew if the customer has no row in the sale's editions, if its latest has no end or ended before the sale's first day, or if 52 more weeks would pass 9999-12-31.
- A renewal is shown even if a contract is in its way. It's then refused at Enter, and the refusal names one such contract.
- A renewal is refused if the files no longer have a row that it continues, as when the old row's end, editions or promise were edited. It's never adjusted to fit, since that isn't what was confirmed.
- A renewal's promise is judged in the editions that it covers, whether those are fewer than the row carries, more, or others.

### The files
- Names, headings and searches are matched without regard to case, extra spaces, invisible characters such as a zero-width space, or the style of an apostrophe or a hyphen. Columns may be in any order, and other columns and empty rows are ignored.
- circulation.csv is refused, with both spellings and their lines, if two counties or two papers differ only in punctuation, symbols, spaces or accents. So it is if counties differ only by "County" or "Parish", or papers by "The". Those count only as whole words, so "Parishville" and "Ville" are two counties.
- A contract is refused if its feature or paper isn't listed, or if it has a promise in an edition where its holder has no copies. That applies to expired contracts too.
- A contract's reference may be on several rows, as for several features or a different limit on Sundays. Every row is honored, and has its own section on a page.
- A row needs as many cells as the header, unless its line is completely empty. No two columns may have the same name.
- A quoted cell may have several lines, unless it looks as if two stray quotes had run rows together. That's when it has a whole row's commas, and either one runs straight into a letter, or a line has a kind, a number of weekday copies or a start date just where that file's rows do.
- A file that isn't UTF-8 is refused with its first such line, before any other mistake in the files.
- The folder may be a link, but a file in it that links to somewhere outside it is refused.
- At the start, the first mistake in the files ends the program with exit code 1.

### The screen
- A feature that's soon free is marked "(your promise)" if nothing else is in its way.
- A failed reload's warning has the latest mistake, and takes at most eight rows at the top of the screen.
- From 50 columns up, a county's figures and its words of up to 12 letters are whole, on a feature's page too. Below 72 columns, the first screen has the counties under the papers.
