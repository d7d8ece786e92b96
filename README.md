# Features Still for Sale

A full-screen terminal program that narrows a syndicate's comics and columns to those that a newspaper can buy without intruding on another paper's exclusive territory.

    stet build
    tmp/main sample --start 2027-02-01

Press Enter to pick the Alder Falls Courier. The catalog divides into available, soon free (within 90 days) and blocked. Press `b` and Enter to see the contracts, editions and counties in the way of a blocked feature:

    Blocked: 1 contract in the way. This sale could start on 2030-01-01.

    Harbor City Star, contract C-101
    Runs 2024-01-01 to 2029-12-31.
    Shares 20,500 of its 120,000 weekday copies: 17.09% (limit 15%).
      County                          Holder   Customer     Shared
      Alder                           14,000     18,000     14,000
      Birch                            6,000      4,500      4,500
      Harbor                          96,000      2,000      2,000

In each county, two papers share the smaller of their sales. The customer is a rival if those copies add up to more than the contract's limit, as a share of the holder's copies in that edition. NOTES.md has this and the other choices that the spec left open.

## Keys
At first the sale is for every edition that the customer prints, starts today or on `--start`, and has no end.

| Key | What it does |
|-|-|
| Up, Down, Page Up, Page Down, Home, End | Move or scroll. On the first screen, Tab goes to the counties |
| Enter, Escape | Pick a customer or open a feature, and go back |
| `a` `s` `b` | Jump to the available, soon free or blocked features |
| `/` `n` | Find a paper or a feature by name, and find the next |
| `e` | Sell weekday editions, Sunday editions or both |
| `t` | Set the term to 13, 26, 52, 104 or 156 weeks, or no end |
| `[` `]` | Start a week earlier or later |
| `f` `l` | Type the sale's first or last day |
| `r` | Read the files again. If they have a mistake, you keep the earlier records, under a warning that stays until they load |
| `q` | Quit |

A term from `t` moves with the start. A last day that you type stays put until you use `l` or `t` again, and a start after it is refused. A feature then comes free on the first day from which the sale could run to that last day, and is blocked if there's none.

## Your own records
Put three UTF-8 CSV files in a folder, like those in sample/. The program only reads them.

| File | Column | What it holds |
|-|-|-|
| features.csv | feature, kind | A name, and `comic` or `column` |
| circulation.csv | paper, county | One row for each county where a paper sells, and no rows of totals. Spell each name the same way every time |
| | weekday, sunday | Whole copies sold, or 0 |
| contracts.csv | contract, feature, paper | Your reference, what was sold, and who holds it |
| | editions | Where the holder carries it: `weekday`, `sunday` or `both` |
| | starts, ends | The first and last days, as 2027-03-31. Leave `ends` blank for no end |
| | exclusive | The editions that the promise covers: `weekday`, `sunday`, `both` or `none` |
| | limit | The most of the holder's copies that another buyer may share, as a percentage such as 12.5. Blank with `none` |

Case and extra spaces don't matter in a name. But circulation.csv is refused, with both spellings and their lines, if it has:
- two counties that differ only in punctuation, spaces, accents, or the word "County" or "Parish", such as "St. Louis" and "St Louis County";
- two papers that differ only in punctuation, spaces, accents, or the word "The".

If they're one, spell them alike. If they really are two, add the state or the city: "Lake, IL" and "Lake, IN", or "Baltimore City" and "Baltimore County". Change a paper's name in contracts.csv too.

A county with the whole word "total", "totals" or "subtotal", in any case, is refused as a row of totals. So a real county needs a name without those words.

### What it can miss
Each of these loads without a warning, and can get a feature offered to a rival.
- **Other differences in spelling.** "Saint Louis" and "St. Louis" count as two, as do "Lake" and "Lake, IL", or a name and a typo of it. Their overlap is missed.
- **Totals under another name.** A row called "All counties", "Sum" or "Subtotals" counts as a county, which makes the paper's shared percentage too low.
- **Two papers with one name.** Two called "Daily News" in different counties are taken for one paper with the copies of both, so a rival to either can be missed. Give each its own name, such as "Alder Daily News" and "Birch Daily News".
- **A file that was cut short.** Files have no closing line, so one that stops between rows, or inside its last number, loads as if it were whole. The contracts or copies that were cut off don't count.
- **Rows between two stray quotes.** A note may have several lines, so telling one from rows that quotes ran together is a guess. It can miss a hidden row that has a mistake of its own, and that contract or those copies then don't count. It can also refuse a rare note, which loads once its lines are joined.

## What's proved
**The answers,** for any records once they're loaded, and any sale:
- A feature is available exactly when the sale would break no contract on any of its days, including contracts that start later. Selling a paper what it has already bought counts as breaking one. The catalog lists every feature once.
- The contracts found to be in the way are exactly those that the sale would break, and a feature that isn't available has at least one.
- Another paper's Sunday-only promise neither blocks nor delays a weekday sale.
- Rivalry is decided from whole copies, with no rounding. The rounded percentage is over the limit exactly when the true one is.
- The day that a feature comes free is the first on which the whole sale could start, keeping its term or its typed last day. Starting then makes it available, and no start in between does. It's soon free exactly when that's 1 to 90 days after the chosen start. A day that's written as a date reads back as the same day.

**An opened feature's page** has a section for every contract in the way, and for no other. A section gives a reason for just the editions in the way. For a rival, it lists every county where both papers sell, with the copies on record, and those add up to the shared copies. The proof stops at the page's lines. The wording of its headings and sentences, with the dates and figures in them, is only tested.

**Loading loses no row.** If the three files load, there are as many features, counties' figures and contracts as there are rows with anything in them. That proof only counts. That each record holds what its row says, that good files are accepted, and that a mistake is reported with its line are only tested. So is deciding which names are the same paper, feature or county, which every answer depends on, and refusing totals and names that are too alike. Two rows that stray quotes run together count as one in the proof, and noticing them is a tested guess.

**The screen keeps up with your choices.** After any keys and reloads, the catalog is the one for the records last loaded and the sale's current dates, and an open page is the one for the selected feature. The customer's figures are from those records, and it has copies in every edition of the sale. A typed last day is the sale's last whatever the start, and only `l` and `t` change it. That each key makes the change that it names, and that a reload keeps the same customer, are only tested. A change to the files isn't noticed until you press `r` and they load.

**A failed reload isn't forgotten.** A mistake is on record exactly when the last reload failed, and no other key changes it. That every screen draws the warning is only tested.

## What's only tested or checked
Drawing and scrolling the screens, the catalog's order and its Why column, reading the folder and the command line, and today's date are only tested. The answers are also tested against a day-by-day model, generated records are written out and read back, and the built program is run on 150,000 contracts.

The proofs are about calls that finish. That nothing overflows or goes out of range is checked at run time.
