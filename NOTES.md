# Notes

## Open questions for the owner
1. **How is shared readership measured?** SPEC.md gives no formula. In each county, two papers are taken to share the smaller of their two sales. Those copies are added up, and compared with all the copies of the paper that holds the promise, one edition at a time. So a metro daily is a rival to a small paper inside its area, while the small paper may be no rival to the metro. If the contracts measure against the buyer's copies, some answers would differ.
2. **Is an overlap exactly at the limit allowed?** It's taken to be. Only more than the limit blocks, so a limit of 0 blocks at the first shared copy.
3. **How soon is "soon"?** Within 90 days of the day that the sale would start.
4. **How long does a sale last?** It has no end unless the salesperson picks a term, so at first every later contract counts, however far off.
5. **Is Saturday a weekday?** It's taken to be. There are two editions, weekday and Sunday.
6. **Does the new sale carry a promise of its own?** It's taken not to. "Available" doesn't mean that the customer could have the feature exclusively.

## Rules that must always hold
1. I'm never offered a feature if selling it would break a contract on any day of the sale, even a contract that starts later.
2. A feature isn't kept from me unless a contract really is in the way, and opening it shows me every such contract.
3. A promise that covers only Sunday editions never blocks a weekday sale.
4. Overlap is worked out from whole copies sold. Rounding never decides a sale.
5. The day that I'm told a feature comes free is the first on which the whole sale could start.
6. A mistake in my files is pointed out. It's never skipped, since a skipped row could be a promise.
