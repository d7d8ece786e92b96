# Notes

## Open questions for the owner
1. **How is shared readership measured?** SPEC.md gives no formula. In each county, two papers are taken to share the smaller of their two sales. Those copies are added up, and compared with all the copies of the paper that holds the promise, one edition at a time. So a metro daily is a rival to a small paper inside its area, while the small paper may be no rival to the metro. If the contracts measure against the buyer's copies, some answers would differ.
2. **Is an overlap exactly at the limit allowed?** It's taken to be. Only more than the limit blocks, so a limit of 0 blocks at the first shared copy.
3. **How soon is "soon"?** Within 90 days of the day that the sale would start.
4. **How long does a sale last?** It has no end unless the salesperson picks a term, so at first every later contract counts, however far off.
5. **Is Saturday a weekday?** It's taken to be. There are two editions, weekday and Sunday.
6. **Does the new sale carry a promise of its own?** It's taken not to. "Available" doesn't mean that the customer could have the feature exclusively.
7. **Is there an official list of counties?** None is assumed, so "Lake" and "Lake County" are two counties, as are "St. Louis" and "St Louis", or "Doña Ana" and "Dona Ana". Spelling one both ways hides an overlap. A "Total" row counts as a county too, which halves the holder's shared percentage. Either can get a feature offered to a rival, without a warning. A list would let the program catch both.
8. **Can two papers have the same name?** It's taken that they can't. Two called "Daily News" in different counties become one paper with the copies of both, so a rival to either may be missed. A column for a paper's city or number would keep them apart.
9. **Should a file say where it ends?** One that was cut short between rows, or inside its last number, loads as if it were whole, so promises or copies can be missing. Requiring a last line such as END would catch that, but every file would need one.
10. **After a reload fails, should the warning stay?** It goes at the next key, and the earlier records then say "Available" though the files may have a new contract against the sale. It could stay until a reload succeeds.
11. **Should a typed last day stay put when the start moves?** The sale keeps its length, so typing the last day and then an earlier first day ends the sale earlier too. The screen shows the new dates, but a contract near the end may no longer count.
12. **Are notes of several lines needed?** They're allowed, so telling one from rows that stray quotes ran together is a guess (see below). It can refuse a rare note, and can miss a hidden row that has a mistake of its own. Refusing every cell of several lines would be certain.

## Rules that must always hold
1. I'm never offered a feature if selling it would break a contract on any day of the sale, even a contract that starts later.
2. A feature isn't kept from me unless a contract really is in the way, and opening it shows me every such contract.
3. A promise that covers only Sunday editions never blocks a weekday sale.
4. Overlap is worked out from whole copies sold. Rounding never decides a sale.
5. The day that I'm told a feature comes free is the first on which the whole sale could start.
6. A row in my files that can't be understood is pointed out. It's never skipped, since it could be a promise.

## Other rules
- A customer's own contract blocks selling it the same feature in the same edition on the same days, and shows as "Already bought". Its own promise never blocks it.
- A customer can only be sold editions in which it has copies on record.
- A contract is refused if its feature or paper isn't listed, or if it has a promise in an edition where its holder has no copies. That applies to expired contracts too.
- A contract's reference may be on several rows, as for several features or a different limit on Sundays. Every row is honored.
- The same circulation figures are used for every date.
- Names, headings and searches are matched without regard to case, extra spaces, invisible characters such as a zero-width space, or the style of an apostrophe or a hyphen. Columns may be in any order, and other columns and empty rows are ignored.
- A row needs as many cells as the header, unless its line is completely empty. No two columns may have the same name.
- A quoted cell may have several lines, unless it looks as if two stray quotes had run rows together. That's when it has a whole row's commas, and either one runs straight into a letter, or a line has a kind, a number of weekday copies or a start date just where that file's rows do.
- A limit has at most two decimals. A percentage on the screen is rounded up to two.
- Moving a sale's start keeps its length. Its dates carry over to the next customer, and may be in the past.
- The folder may be a link, but a file in it that links to somewhere outside it is refused.
- At the start, the first mistake in the files ends the program with exit code 1. On a reload, the mistake is shown and the earlier records stay in use.
