# Notes

## Rules that must always hold
1. I'm never offered a feature if selling it would break a contract on any day of the sale, even a contract that starts later.
2. A feature isn't kept from me unless a contract really is in the way, by its own terms or by my promise, and opening it shows me every such contract.
3. A promise that covers only Sunday editions never blocks a weekday sale.
4. Overlap is worked out from whole copies sold. Rounding never decides a sale.
5. The day that I'm told a feature comes free is the first on which the whole sale could start. If I move the start to that day, it's available, and it isn't for any start in between.
6. A row in my files that can't be understood is pointed out. It's never skipped, since it could be a promise.
7. After a reload fails, no screen shows the earlier records without saying so.
8. A last day that I typed changes only when I change it.
9. A sale or a renewal that I record breaks no contract in the files, and none of them breaks its promise, even if a colleague records a sale with this program at the same moment.
10. Recording adds one whole row that reads back as the sale or the renewal that I confirmed, or changes nothing. No other row is lost or altered.
11. The lowest limit that I'm shown makes the feature available, and no lower one does.
12. A renewal leaves no day between the old row and the new one, and has the old row's feature, paper, editions and promise.
13. Renewing changes neither the old row, nor the editions, dates and promise of the sale on my screen.
14. No key that I press before a recording's outcome is shown can hide that outcome, or record anything more.
15. Reloading and recording take time in proportion to the size of my files. If a page is open, building it again may also take as long as opening it did.
16. A feature that's kept from the customer by its own contract always shows as already bought.

## Other rules
- In each county, two papers share the smaller of their two sales. Those copies are added up, and compared with all the copies of the paper that holds the promise, one edition at a time. So a metro daily is a rival to a small paper inside its area, while the small paper may be no rival to the metro.
- An overlap exactly at the limit is allowed. Only more than the limit blocks, so a limit of 0 blocks at the first shared copy.
- "Soon" is within 90 days of the day that the sale would start.
- A sale has no end unless the salesperson gives it one, so at first every later contract counts, however far off.
- There are two editions, weekday and Sunday. Saturday is a weekday.
- A sale has no promise until the salesperson gives it a limit. Until then, "Available" doesn't mean that the customer could have the feature exclusively.
- The sale's promise covers all of its editions. Another paper's contract breaks it by carrying the feature in one of them on any day of the sale, if that paper shares more than the limit of the customer's copies in that edition. What that contract itself promises doesn't matter.
- The limit stays through changes of editions, dates and customer, reloads, and recording a sale.
- A sale is judged again on the files as they are when it's recorded, and those become the records on the screen even if it's refused.
- A reference is refused if it's blank, or if another paper has it on any row, even an expired one. It's compared as names are, and written without extra spaces or invisible characters. A refused reference stays in the prompt, to be corrected.
- A renewal is shown from the records on the screen, even if a contract is in its way, and is judged at Enter on the files as they are. A refusal names one contract that's in the way.
- A renewal is refused if the files no longer have a row that it continues, as when the old row's end, editions or promise were edited. It's never adjusted to fit, since that isn't what was confirmed.
- A renewal's promise is judged in the editions that it covers, whether those are fewer than the row carries, more, or others.
- A renewal may end on 9999-12-31. Like any row that does, it then has no end.
- The new row ends as the file's first line does. Its cells aren't marked for spreadsheets, so one may take a reference that starts with = for a formula.
- A recording takes at least a tenth of a second, in which keys do nothing. That includes Ctrl-Z, clicks and pastes.
- Ctrl-C stops a recording that hasn't saved yet. It prints the outcome on standard output, and so does a signal such as SIGTERM. Both also print an outcome that was still on the screen.
- Recording waits up to 30 seconds for a colleague's recording to finish, and then says that the file is busy.
- If the disk fails once the new file is in place, the screen says that the row is there but may not last. If the file can't be read to tell, it says that the sale may have been recorded.
- Two papers need two names. There's no official list of papers or counties.
- circulation.csv is refused if two of its counties, or two of its papers, may be one name, as README.md describes. Symbols such as + count as punctuation. "County", "Parish" and "The" count only as whole words, so "Parishville" and "Ville" are two counties. Features aren't compared in this way.
- A file needs no closing line.
- A customer's own contract blocks selling it the same feature in the same edition on the same days, and its reason then begins "Already bought", whatever else is in the way. Its own promise never blocks it.
- A customer can only be sold editions in which it has copies on record. That goes for a renewal too.
- A contract is refused if its feature or paper isn't listed, or if it has a promise in an edition where its holder has no copies. That applies to expired contracts too.
- A contract's reference may be on several rows, as for several features or a different limit on Sundays. Every row is honored, and has its own section on a page.
- The same circulation figures are used for every date.
- Names, headings and searches are matched without regard to case, extra spaces, invisible characters such as a zero-width space, or the style of an apostrophe or a hyphen. Columns may be in any order, and other columns and empty rows are ignored.
- A row needs as many cells as the header, unless its line is completely empty. No two columns may have the same name.
- A quoted cell may have several lines, unless it looks as if two stray quotes had run rows together. That's when it has a whole row's commas, and either one runs straight into a letter, or a line has a kind, a number of weekday copies or a start date just where that file's rows do.
- From 50 columns up, a county's figures and its words of up to 12 letters are whole, on a feature's page too. Below 72 columns, the first screen has the counties under the papers.
- A limit has at most two decimals. A percentage on the screen is rounded up to two.
- A sale's dates carry over to the next customer, and may be in the past.
- A sale with a typed last day has its length shown in days, and a term from `t` in weeks. After a typed last day, `t` picks the shortest term that's longer than the sale. A last day of 9999-12-31 means no end.
- A file that isn't UTF-8 is refused with its first such line, before any other mistake in the files.
- The folder may be a link, but a file in it that links to somewhere outside it is refused.
- At the start, the first mistake in the files ends the program with exit code 1. On a reload, the earlier records stay in use, and a warning with the latest mistake stays at the top of every screen until a reload succeeds. It takes at most eight rows.
