# Reviews

## 2027-01-08, at a60a855

One bug was found. No bill or quote was wrong.

### What was tried

All of it was on the built site, in Chromium.

- 70 random workbooks, compared to the centavo with a separate model: Months, Complaints, Largest leaves, a saved card, the newcomer's price and bars, and 57 signings with Undo and Redo. They had up to 12 tenants, part-year leases, ties, no antennas, and the largest costs and heights.
- All three by mouse, touch and keys, past obstacles, with no room, after half-typed figures, and through a reload and a backup.
- Odd amounts and names, the spreadsheet, sorting, double clicks, a statement's print view, and a phone's width.
- Backups that were cut short, impossible or opened twice, unreadable and full storage, and two tabs.
- 2,970 antennas, where no step took a second. With Saved open, a slider step took about 0.2 s with 30 saved arrangements, 1 s with 200, and 13 s with 1,000.

### Bugs

**1. Open a backup and Bring back the example erase what another tab saved while their question was open.**

- **Input.** On a first visit, choose Files, Download a backup, and then Open a backup with that file. Leave "Open this backup?" open. In a second tab, set section 1's cost to 120.000, and save the arrangement as "Plano 2028". Go back to the first tab, and click Replace.
- **Right answer.** Nothing is replaced, and the page says why. README.md says of a question, "If another tab changes anything while it's open, agreeing does nothing, and the page says so." Start an empty mast, in the same dialog, does refuse.
- **What it did.** Both tabs went back to R$ 416.000,00 from R$ 417.600,00, and "Plano 2028" was gone, with no notice in either. The second tab's Undo was disabled. The first tab's Undo brings the work back, but after a reload it's lost for good. "Bring back the example?" does the same.

### For the owner to decide

Each of these is allowed by README.md, or isn't covered by it. Each begins on the example.

- **Should a saved card say when its price is for another height?** Choose All three, with a base of 0 m and a length of 12 m. The nearest room is at 98 to 110 m, which Newcomer says. The card "This year's leases" says only "it would pay R$ 119.887,89". With a length of 9 m, which fits at the ground, the price is R$ 23.701,96. On a saved mast that differs from today's, Newcomer may show no warning either.
- **Should the bars show the cheapest heights?** With All three, the lowest bar is R$ 61.866,92, at 60 m. There's room at 5 to 9 m for R$ 25.177,59, and at 18 to 22 m for R$ 38.663,85. This is README.md's second open question.
- **Should names that look the same be refused?** A newcomer named `TV  Ipê`, with two spaces, can be signed, and Bills then has two rows that read "TV Ipê". "Owner" with a zero-width space after it is accepted too.
- **Should a change of antennas alter months that were already invoiced?** Move TV Horizonte's panels up 5 m, and its January goes from 11.050,43 to 13.078,40, with no warning. Antennas apply to the whole year, so a move in September does this too.
- **Should a backup that lacks a list be refused?** With `leases` and `saved` misspelled by hand, it opens after the usual question. It has no antennas and no saved arrangements, and the owner pays all R$ 416.000,00.

## 2027-01-09, at 037fdf8

This review looked where the first didn't. It found three bugs, which are numbered on from the first's. None is in the calculations. Bug 1 is still open.

### What was tried

All of it was on the built site, in Chromium. Touch was emulated, and not tried on a real phone.

- Every panel at every tenth width from 360 to 1,490 px, looking for figures that are cut off, on the example and with costs ten times as large.
- Ctrl+Z inside and outside fields, swipes that scroll, two fingers, a double tap on Sign the lease, and a touch drag while a figure is half typed.
- 18 random sessions of 110 clicks, drags and entries. After each step, the antennas and their fields, and the sections' fields, matched what was stored. Each session was undone to its start, and redone to its end.
- Going Back to the page after another tab had saved, restarting the browser, blocked storage, and full storage with two tabs.
- A statement of ten sections printed from dark mode, upright and sideways, and names with control characters or half an emoji.

### Bugs

Each begins on the example.

**2. Ctrl+Z after entering a cost keeps that cost, and takes back an earlier one.**

- **Input.** In Costs, type `80.000,00` over section 2's cost, and press Enter. Type `1200000` over section 1's, a slip for 120000, and press Enter. Press Ctrl+Z. Nothing happens, so press it again, and then click Bills.
- **Right answer.** The first press takes back the slip, for a total of R$ 419.750,00, as it does if the focus has left the field. "How it works" gives Ctrl+Z as Undo. If a field keeps that key for itself, the key should at least leave other entries alone.
- **What it did.** The slip stayed. The second press moved the focus to section 2, and put back its old R$ 76.250,00. The click saved that, for a total of R$ 1.497.600,00, with no notice. The Undo button brings the R$ 80.000,00 back, until a reload. Tenants does the same: enter a power of `30` and then a wind area of `6.5`, and two presses take back just the power.

**3. On a phone, scrolling down to the bills can change them all.**

- **Input.** On a touch screen of 390 by 844 px, swipe straight up to scroll from the mast to Bills. Begin with the finger on the track of "Electricity used", 300 px from the left, well away from its knob.
- **Right answer.** The page scrolls, and no bill changes. The three sliders span the screen between the mast and the panels, so she has to scroll across them. An antenna is put back when the browser takes over a touch.
- **What it did.** The page scrolled, and the sliders went from 50, 30 and 20% to 11, 6 and 83%. Rádio Sabiá FM's bill went from R$ 76.075,55 to R$ 136.922,76, and that was saved. Last change shows it, and Undo is on offer until a reload. The other two sliders do the same, as does a plain slider in Chromium.

**4. In a window 1,060 to 1,200 px wide, Costs cuts off its costs, and can show the wrong lengths.**

- **Input.** Open Costs in a window 1,100 px wide. That's about what a 1,366 px laptop has at 125% zoom.
- **Right answer.** Each section reads 20 m, with its whole cost, as at 1,366 px and at 390 px. This is the only place to enter them.
- **What it did.** Every length read "2 m", with no sign that it was cut. The costs read "R$ 4…", "R$ 5…" and so on. On a touch screen of 1,080 by 810 px, as a tablet has, not one digit could be read in either column. Widths of 600 to 700 px cut the fields too. The stored figures and the bills were right.

### For the owner to decide

- **Should a saved card say that a tenant has been renamed since?** Rename Rádio do Vale to Rádio Nova, and sign the newcomer under the name Rádio do Vale, at R$ 88.050,34. The card "This year's leases" gives Rádio do Vale R$ 13.509,33, and +1.782,98 against today. That's against Rádio Nova's bill, which the card doesn't say. README.md allows it.
- **Should a tab that can't save be able to catch up?** If storage is full and another tab then saves, the first tab saves nothing more, even once there's room again. It does say that its changes couldn't be saved. README.md allows it.
