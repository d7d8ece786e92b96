# Features Still for Sale

A full-screen terminal program that narrows a syndicate's comics and columns to those that a newspaper can buy without intruding on another paper's exclusive territory.

    stet build
    tmp/main sample --start 2027-02-01

Press Enter to pick the Alder Falls Courier. The catalog divides into available, soon free (within 90 days) and blocked. Press `b` and Enter to see the contracts, editions and counties in the way of a blocked feature:

    Blocked: 1 contract in the way. This sale could start on 2030-01-01.

    Harbor City Star, contract C-101
    Runs 2024-01-01 to 2029-12-31.
    Shares 20,500 of its 120,000 weekday copies: 17.09% (limit 15%).
      County                          Holder   Customer     Shared
      Alder                           14,000     18,000     14,000
      Birch                            6,000      4,500      4,500
      Harbor                          96,000      2,000      2,000

In each county, two papers share the smaller of their sales. The customer is a rival if those copies add up to more than the contract's limit, as a share of the holder's copies in that edition. NOTES.md has this and the other choices that the spec left open.

## From a promise to a recorded sale
Recording changes contracts.csv, so try it on a copy:

    cp -r sample tmp/records
    tmp/main tmp/records --start 2027-02-01

1. Press Enter to pick the Courier, and `t` three times for 52 weeks.
2. Press `x`, type `12.5` and press Enter. That promises the Courier that no other paper with the feature shares more than 12.5% of the Courier's copies. Ask Aunt Odile is now blocked, marked "Only your promise", since the Star carries it. Its page says:

       The lowest limit that you could promise is 100%.

       Harbor City Star, contract C-106
       Runs from 2020-01-01, with no end.
       Breaks your promise to the customer (your limit 12.5%):
       it shares 20,500 of the customer's 24,500 weekday copies: 83.68%.

3. In the catalog, press `/`, type `patient` and press Enter. The Patient Gardener is still available.
4. Press `w`, check the terms, type the reference `C-115` and press Enter. The feature now shows as already bought, and contracts.csv ends with:

       C-115,The Patient Gardener,Alder Falls Courier,both,2027-02-01,2028-01-30,both,12.5

A feature that's soon free is marked "(your promise)" if nothing else is in its way. A promise covers all of the sale's editions. For a promise on Sundays alone, record the weekday and Sunday sales as two rows with one reference.

The sale is judged again on the files as they are when you press Enter. If they have a mistake, the feature is no longer available or the row can't be written, the screen says so and nothing changes.

From Enter until there's an outcome, the screen says that it's recording, and keys do nothing, then or later. Ctrl-C still quits, and prints whether the row was recorded. The outcome stays on the screen through Enter and Escape, and any other key clears it. All of this goes for a renewal too.

### Renewing a contract
A feature that the customer's own contract is in the way of is marked "Already bought". One that's due for renewal reads like "Already bought. Free from 2027-03-01".

`c`, on a feature or its page, continues the customer's contract for 52 more weeks. For the Courier, press `/`, type `dewey`, press Enter and then `c`. Check the terms, keep or change the old reference, and press Enter. contracts.csv gains:

    C-110,Dewey & Decimal,Alder Falls Courier,both,2029-01-01,2029-12-30,both,20

Of the customer's rows for the feature that carry any of the sale's editions, it takes the one that ends last, and on a tie the one lower in the file. So `e` chooses between a weekday row and a Sunday row. The renewal starts the day after that row ends, and has its editions and its promise. The term and the limit on your screen play no part.

There's nothing to renew if the customer has no such row, if that row has no end or ended before the sale's first day, or if 52 more weeks would pass the end of the calendar. At Enter a renewal is judged like a sale, on the files as they are. It's refused if a contract is in its way, or if the old row's end or terms have changed.

### Sharing the folder
Recording saves a new contracts.csv in place of the old one, with the same permissions, so you need to be able to write both the file and its folder. Colleagues who record with this program on the same machine take turns. That isn't promised between different machines that share a network drive.

Other programs don't take turns. A spreadsheet that had contracts.csv open before a sale will drop that row if you save from it, so open the file again first. A change that one saves in the instant of a recording can be lost.

## Keys
At first the sale is for every edition that the customer prints, starts today or on `--start`, and has no end and no promise.

| Key | What it does |
|-|-|
| Up, Down, Page Up, Page Down, Home, End | Move or scroll. On the first screen, Tab goes to the counties |
| Enter, Escape | Pick a customer or open a feature, and go back |
| `a` `s` `b` | Jump to the available, soon free or blocked features |
| `/` `n` | Find a paper or a feature by name, and find the next |
| `e` | Sell weekday editions, Sunday editions or both |
| `t` | Set the term to 13, 26, 52, 104 or 156 weeks, or no end |
| `[` `]` | Start a week earlier or later |
| `f` `l` | Type the sale's first or last day |
| `x` | Type the limit to promise, as in contracts.csv, or nothing for no promise |
| `w` | Record the sale of an available feature |
| `c` | Renew the customer's contract for the feature, for 52 weeks |
| `r` | Read the files again. If they have a mistake, you keep the earlier records, under a warning that stays until they load |
| `q` | Quit |

A term from `t` moves with the start. A last day that you type stays put until you use `l` or `t` again, and a start after it is refused. A feature then comes free on the first day from which the sale could run to that last day, and is blocked if there's none. A shorter sale may still be available.

## Your own records
Put three UTF-8 CSV files in a folder, like those in sample/. The program only adds rows to contracts.csv, and never changes the other two.

| File | Column | What it holds |
|-|-|-|
| features.csv | feature, kind | A name, and `comic` or `column` |
| circulation.csv | paper, county | One row for each county where a paper sells, and no rows of totals. Spell each name the same way every time |
| | weekday, sunday | Whole copies sold, or 0 |
| contracts.csv | contract, feature, paper | Your reference, what was sold, and who holds it |
| | editions | Where the holder carries it: `weekday`, `sunday` or `both` |
| | starts, ends | The first and last days, as 2027-03-31. Leave `ends` blank for no end |
| | exclusive | The editions that the promise covers: `weekday`, `sunday`, `both` or `none` |
| | limit | The most of the holder's copies that another buyer may share, as a percentage such as 12.5. Blank with `none` |

Case and extra spaces don't matter in a name. But circulation.csv is refused, with both spellings and their lines, if it has:
- two counties that differ only in punctuation, spaces, accents, or the word "County" or "Parish", such as "St. Louis" and "St Louis County";
- two papers that differ only in punctuation, spaces, accents, or the word "The".

If they're one, spell them alike. If they really are two, add the state or the city: "Lake, IL" and "Lake, IN", or "Baltimore City" and "Baltimore County". Change a paper's name in contracts.csv too.

A county with the whole word "total", "totals" or "subtotal", in any case, is refused as a row of totals. So a real county needs a name without those words.

### What it can miss
Each of these loads without a warning, and can get a feature offered to a rival.
- **Other differences in spelling.** "Saint Louis" and "St. Louis" count as two, as do "Lake" and "Lake, IL", or a name and a typo of it. Their overlap is missed.
- **Totals under another name.** A row called "All counties", "Sum" or "Subtotals" counts as a county, which makes the paper's shared percentage too low.
- **Two papers with one name.** Two called "Daily News" in different counties are taken for one paper with the copies of both, so a rival to either can be missed. Give each its own name, such as "Alder Daily News" and "Birch Daily News".
- **A file that was cut short.** Files have no closing line, so one that stops between rows, or inside its last number, loads as if it were whole. The contracts or copies that were cut off don't count.
- **Rows between two stray quotes.** A note may have several lines, so telling one from rows that quotes ran together is a guess. It can miss a hidden row that has a mistake of its own, and that contract or those copies then don't count. It can also refuse a rare note, which loads once its lines are joined.

## What's proved
**The answers,** for any records once they're loaded, and any sale:
- A feature is available exactly when the sale would break no contract on any of its days, and none would break its promise, including contracts that start later. Selling a paper what it has already bought counts as breaking one. The catalog lists every feature once.
- The contracts found to be in the way are exactly those, and a feature that isn't available has at least one. The promise alone is blamed exactly when dropping it would make the feature available.
- A feature has a lowest limit exactly when it would be available with no promise. That limit and every higher one make it available, and no lower one does.
- If one of the customer's own contracts is in the way, the reason for the catalog begins "Already bought". Drawing it is only tested.
- Another paper's Sunday-only promise neither blocks nor delays a weekday sale. That paper's carrying the feature on weekdays may still break the sale's own promise.
- Rivalry is decided from whole copies, with no rounding. The rounded percentage is over the limit exactly when the true one is.
- The day that a feature comes free is the first on which the whole sale could start, keeping its term or its typed last day. Starting then makes it available, and no start in between does. It's soon free exactly when that's 1 to 90 days after the chosen start. A day that's written as a date reads back as the same day.

**An opened feature's page** has a section for every contract in the way, and for no other. It has the lowest limit, if there is one. A section covers just the editions in the way, and for each it rightly blames the contract's own terms, your promise or both. For a rival, it lists every county where both papers sell, with the copies on record, and those add up to the shared copies. The wording of the page's headings and sentences, with the dates and figures in them, is only tested.

**Recording** a sale or a renewal:
- It's only approved if it breaks none of the feature's contracts, none of them breaks its promise, and no other paper has its reference. For a sale, the same contracts are in the way here as in the catalog.
- Approving it doesn't change its reference, feature, customer, editions, dates or promise.
- The program's only write is to replace a file with one that starts with all of the old contents. Those are the contracts that it was approved on. If it's refused, nothing is written.

Before each save, the program checks that the new row reads back as what was approved, and that all other records are the same.

The rest is only tested: that the sale being approved is the one on the screen, that a fair one is approved, and that the screen then reports the outcome and counts the new row. So is that keys do nothing meanwhile, and that Ctrl-C prints the truth. So is saving: that it's contracts.csv that is replaced, whole or not at all, and only if it hasn't changed. Those tests have a colleague's sale, a kill, a failing disk and a power cut at each step, and six real programs that record at once.

**Renewing:**
- Of the customer's rows in any of the sale's editions, the one that ends last is chosen. On a tie it's the one loaded last. That this is the lower one in the file is only tested.
- There's a renewal exactly when that row ends on or after the sale's first day, with 52 weeks of the calendar left. It runs for the next 52 weeks, with that row's paper, editions and promise.
- It's only approved if the feature still has a row with that paper, those editions and that promise, which ends the day before it starts.
- If your sale is still on the screen afterwards, its editions, dates and promise are unchanged.

It's only tested that your sale stays on the screen, unless the customer's copies are gone from the files. So is that `c` shows this renewal, that Enter records it, and that the right reason is given when it can't be done.

**Loading loses no row.** If the three files load, there's one record for each row with anything in it. That proof only counts. That each record holds what its row says, that good files are accepted, and that a mistake is reported with its line are only tested. So is deciding which names are the same paper, feature, county or reference, which every answer depends on, and refusing totals and names that are too alike. Two rows that stray quotes run together count as one in the proof, and noticing them is a tested guess.

**The screen keeps up with your choices.** After any keys and reloads:
- The catalog is for the records last loaded and the sale's current dates and promise. An open page is for the selected feature.
- The customer's figures are from those records, and it has copies in every edition of the sale.
- A typed last day stays the sale's last, whatever the start, until you give another last day or a term. The promise changes only when you answer the question for it.
- The program remembers a failed reload, whether it was for `r` or a recording, exactly until one succeeds.

These proofs are about what the program holds, and not about the keyboard or what's drawn. It's only tested that each key does its own job and no other, that a reload keeps the same customer, and that every screen warns of a failed reload. A change to the files isn't noticed until you press `r` or record a sale or a renewal, and they load.

## What's only tested or checked
Drawing and scrolling the screens, the catalog's order and the rest of its Why column, reading the folder and the command line, and today's date are only tested. The answers are also tested against a day-by-day model, generated records are written out and read back, and the built program is run on 150,000 contracts, with 300 for each feature. Reloading and recording are timed on records of eight shapes, and in six of them eight times the rows may not cost much more for each row. That's with no page open.

The proofs say that an answer is right when it comes, and nothing about how long it takes. That nothing overflows or goes out of range is checked at run time.
