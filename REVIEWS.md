# Reviews

## 2027-01-08, at a60a855

One bug was found. No bill or quote was wrong.

### What was tried

All of it was on the built site, in Chromium.

- 70 random workbooks, compared to the centavo with a separate model: Months, Complaints, Largest leaves, a saved card, the newcomer's price and bars, and 57 signings with Undo and Redo. They had up to 12 tenants, part-year leases, ties, no antennas, and the largest costs and heights.
- All three by mouse, touch and keys, past obstacles, with no room, after half-typed figures, and through a reload and a backup.
- Odd amounts and names, the spreadsheet, sorting, double clicks, a statement's print view, and a phone's width.
- Backups that were cut short, impossible or opened twice, unreadable and full storage, and two tabs.
- 2,970 antennas, where no step took a second. With Saved open, a slider step took about 0.2 s with 30 saved arrangements, 1 s with 200, and 13 s with 1,000.

### Bugs

**1. Open a backup and Bring back the example erase what another tab saved while their question was open.**

- **Input.** On a first visit, choose Files, Download a backup, and then Open a backup with that file. Leave "Open this backup?" open. In a second tab, set section 1's cost to 120.000, and save the arrangement as "Plano 2028". Go back to the first tab, and click Replace.
- **Right answer.** Nothing is replaced, and the page says why. README.md says of a question, "If another tab changes anything while it's open, agreeing does nothing, and the page says so." Start an empty mast, in the same dialog, does refuse.
- **What it did.** Both tabs went back to R$ 416.000,00 from R$ 417.600,00, and "Plano 2028" was gone, with no notice in either. The second tab's Undo was disabled. The first tab's Undo brings the work back, but after a reload it's lost for good. "Bring back the example?" does the same.

### For the owner to decide

Each of these is allowed by README.md, or isn't covered by it. Each begins on the example.

- **Should a saved card say when its price is for another height?** Choose All three, with a base of 0 m and a length of 12 m. The nearest room is at 98 to 110 m, which Newcomer says. The card "This year's leases" says only "it would pay R$ 119.887,89". With a length of 9 m, which fits at the ground, the price is R$ 23.701,96. On a saved mast that differs from today's, Newcomer may show no warning either.
- **Should the bars show the cheapest heights?** With All three, the lowest bar is R$ 61.866,92, at 60 m. There's room at 5 to 9 m for R$ 25.177,59, and at 18 to 22 m for R$ 38.663,85. This is README.md's second open question.
- **Should names that look the same be refused?** A newcomer named `TV  Ipê`, with two spaces, can be signed, and Bills then has two rows that read "TV Ipê". "Owner" with a zero-width space after it is accepted too.
- **Should a change of antennas alter months that were already invoiced?** Move TV Horizonte's panels up 5 m, and its January goes from 11.050,43 to 13.078,40, with no warning. Antennas apply to the whole year, so a move in September does this too.
- **Should a backup that lacks a list be refused?** With `leases` and `saved` misspelled by hand, it opens after the usual question. It has no antennas and no saved arrangements, and the owner pays all R$ 416.000,00.
