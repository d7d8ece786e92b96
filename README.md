# Features Still for Sale

A syndicate sells the same comics and columns to many newspapers, and often promises that no rival nearby will carry them. This full-screen terminal program shows a salesperson which features a paper can still buy and what blocks the others. It also records sales and renewals.

In each county, two papers share the smaller of their sales. A promise is broken if those copies add up to more than its limit, as a share of the promised paper's copies in that edition.

## Try it
Recording a sale changes contracts.csv, so run the program on a fresh copy of the sample:

    stet build
    cp -r sample tmp/records
    tmp/main tmp/records --start 2027-02-01

1. Press Enter to pick the Alder Falls Courier. The catalog divides into available, soon free (within 90 days of the sale's start) and blocked.
2. Press `b` and Enter to see what's in the way of Barnacle Bay. Its page begins:

       Blocked: 1 contract in the way. This sale could start on 2030-01-01.

       Harbor City Star, contract C-101
       Runs 2024-01-01 to 2029-12-31.
       Shares 20,500 of its 120,000 weekday copies: 17.09% (limit 15%).
         County                          Holder   Customer     Shared
         Alder                           14,000     18,000     14,000
         Birch                            6,000      4,500      4,500
         Harbor                          96,000      2,000      2,000

3. Press Escape to go back, and `t` three times to sell for 52 weeks.
4. Press `x`, type `12.5` and press Enter. That promises the Courier that no other paper with the feature shares more than 12.5% of its copies. Ask Aunt Odile is now blocked by "Only your promise", since the Star carries it.
5. Press `/`, type `patient` and press Enter. The Patient Gardener is still available.
6. Press `w`, type the reference `C-115` and press Enter to record the sale. The feature now shows as "Already bought".
7. Press `c` and Enter to renew it for 52 more weeks. Once that's recorded, press `q` to quit. tmp/records/contracts.csv ends with:

       C-115,The Patient Gardener,Alder Falls Courier,both,2027-02-01,2028-01-30,both,12.5
       C-115,The Patient Gardener,Alder Falls Courier,both,2028-01-31,2029-01-28,both,12.5

At Enter, a sale or a renewal is judged again on the files as they are then. If it can't be recorded, the screen says why and nothing is written. NOTES.md has the finer rules.

## Keys
At first the sale is for every edition that the customer prints, starts today or on `--start`, and has no end and no promise.

| Key | What it does |
|-|-|
| Up, Down, Page Up, Page Down, Home, End | Move or scroll. On the first screen, Tab goes to the counties |
| Enter, Escape | Pick a customer or open a feature, and go back |
| `a` `s` `b` | Jump to the available, soon free or blocked features |
| `/` `n` | Find a paper or a feature by name, and find the next |
| `e` | Sell weekday editions, Sunday editions or both |
| `t` | Set the term to 13, 26, 52, 104 or 156 weeks, or no end |
| `[` `]` | Start a week earlier or later |
| `f` `l` | Type the sale's first or last day |
| `x` | Type the limit to promise, as in contracts.csv, or nothing for no promise |
| `w` | Record the sale of an available feature |
| `c` | Renew the customer's contract for the feature, for 52 weeks |
| `r` | Read the files again. If they have a mistake, you keep the earlier records, under a warning that stays until they load |
| `q` | Quit |

## Your own records
Put three UTF-8 CSV files in a folder, like those in sample/. The program only adds rows to contracts.csv, and never changes the other two.

| File | Column | What it holds |
|-|-|-|
| features.csv | feature, kind | A name, and `comic` or `column` |
| circulation.csv | paper, county | One row for each county where a paper sells, and no rows of totals. Spell each name the same way every time |
| | weekday, sunday | Whole copies sold, or 0 |
| contracts.csv | contract, feature, paper | Your reference, what was sold, and who holds it |
| | editions | Where the holder carries it: `weekday`, `sunday` or `both` |
| | starts, ends | The first and last days, as 2027-03-31. Leave `ends` blank for no end |
| | exclusive | The editions that the promise covers: `weekday`, `sunday`, `both` or `none` |
| | limit | The most of the holder's copies that another buyer may share, as a percentage such as 12.5. Blank with `none` |

Case and extra spaces don't matter in a name. But circulation.csv is refused if two papers or two counties are nearly alike, such as "St. Louis" and "St Louis County". If they're one, spell them alike. If they're two, add the state or the city, as in "Lake, IL" and "Lake, IN". Change a paper's name in contracts.csv too.

## Limits
These mistakes load without a warning, and can give a wrong answer, such as offering a feature to a rival:
- Other differences in spelling make two names, so their overlap is missed. "Saint Louis" and "St. Louis" count as two, as do "Lake" and "Lake, IL", or a name and a typo of it.
- A feature that's listed in two spellings counts as two.
- Two counties with one name count as one.
- Two papers with one name count as one paper with the copies of both, so give each its own name.
- A row of totals under a name such as "All counties", "Sum" or "Subtotals" counts as a county, which makes the paper's shared percentage too low.
- Files have no closing line, so one that was cut short between rows, or inside its last number, loads as if it were whole.
- Telling a note of several lines from rows that two stray quotes ran together is a guess. It can miss a hidden row that has a mistake of its own.

These records are refused, though they may be right:
- That same guess can refuse a rare note, which loads once its lines are joined.
- A county with the whole word "total", "totals" or "subtotal", in any case, is taken for a row of totals.
- A closed paper needs copies on record while it has any promise, even an expired one.

Recording has limits too:
- A sale's promise covers all of its editions. For a promise on Sundays alone, record the weekday and Sunday sales as two rows with one reference.
- A weekday row and a Sunday row are renewed one at a time, with no reminder of the other. Use `e` to choose between them.
- A reference that two papers share can't be renewed under.
- A new row goes below any empty rows.
- Recording saves a new contracts.csv in place of the old one, with the same permissions, so you need to be able to write both the file and its folder.
- Recording splits a hard-linked contracts.csv in two.
- Colleagues who record with this program on one machine take turns. That isn't promised between machines that share a network drive.
- Other programs don't take turns. A spreadsheet that had contracts.csv open before a sale will drop that row if you save from it, and a change that it saves in the instant of a recording can be lost.
- A change to the files isn't noticed until you press `r` or record something, and the files load.

## What's proved
For any loaded records and any sale, these are proved of every answer that the program gives:
- A feature is available exactly when the sale would break no contract on any of its days, and no contract would break the sale's promise. Contracts that start later count, and so does what the customer has already bought. The catalog lists every feature once.
- Rivalry is decided from whole copies. A rounded percentage is over a limit exactly when the true one is.
- Another paper's Sunday-only promise neither blocks nor delays a weekday sale, though that paper's weekday editions may break your own promise.
- The day that a feature comes free is the first on which the whole sale could start. It's soon free exactly when that's 1 to 90 days after your start.
- A feature has a lowest limit exactly when it would be available with no promise. That limit and every higher one make it available, and no lower one does.
- Your promise alone is blamed exactly when dropping it would make the feature available. If the customer's own contract is in the way, the reason begins "Already bought".
- A feature's page has a section for each contract in the way, and for no other. A section covers just the editions in the way, and rightly blames the contract's terms, your promise or both. For a rival it lists every county where both papers sell, and those add up to the shared copies.
- A renewal is the next 52 weeks of the customer's row that ends last, among those in any of the sale's editions, on that row's terms. It's only approved if the files still have a row that it continues.
- A sale or a renewal is only approved if it breaks none of the feature's contracts, none of them breaks its promise, and no other paper has its reference. Approving it changes none of its terms, and recording it changes none of those of a sale that stays on your screen.
- The only write replaces a file with one that starts with all of the old contents, which are the contracts that the row was approved on. A refusal writes nothing.
- If the files load, there are as many records as there are rows with anything in them.
- The catalog and the open page that the program holds are for the records last loaded and the current sale. A typed last day changes only when you give another or a term, and the promise only when you give another. A failed reload is remembered exactly until one succeeds.

Two more things are checked as the program runs. Before each save, the new row has to read back as what was approved, with all other records the same. And no number may overflow or go out of range.

## What's only tested
- **Loading.** Tests check that each record holds what its row says, in the file's order, that good files load, and that a mistake is reported with its line. They also cover stray quotes, totals, names that are too alike, and which names are the same, on which every answer depends.
- **The screen and the keys.** Tests cover all drawing and scrolling, the catalog's order, and the rest of the wording, with its dates and figures. They check that each key does its own job, that a reload or a recording keeps your customer, and that every screen warns of a failed reload. They cover the command line and today's date too.
- **Recording.** Tests check that what's approved is what the prompt showed, that a fair sale or renewal is approved, and that the outcome is reported with the right reason. They check that keys do nothing meanwhile, and that Ctrl-C prints the truth.
- **Saving.** Tests check that it's contracts.csv that is replaced, whole or not at all, and only if it hasn't changed. They try a colleague's sale, a kill, a failing disk and a power cut at each step, and six real programs that record at once.
- **Speed.** The built program is run on 150,000 contracts. Reloading and recording are timed on records of eight shapes, with no page open.

To check it all, run `stet prove --thorough` and `stet test --thorough --scripts`.
