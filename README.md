# Who Pays for the Mast

This is a web page for the owner of a Brazilian broadcast mast, whose tenants all think that they overpay. It shares the mast's yearly cost by the height, the wind leverage and the electricity that each tenant needs, and it prices a newcomer's arrival. It has no server, and keeps its data in the browser. It's written in Stet, whose pages are experimental, and it has been tried only in Chromium.

    stet run --watch    # serves the page, and prints its address
    stet test           # runs the tests, for which it needs Chromium
    stet prove          # proves the claims
    stet release        # writes the site to site/dist

## A worked example

Run `stet run --watch`, and open the address that it prints. A first visit shows a mast with made-up companies, and sliders that share 50% of the cost by height, 30% by wind and 20% by power. These steps replace that mast with a small one. Press Enter after each entry.

**Enter the mast.** Choose **Files**, and then **Start an empty mast**. Costs opens with one section of 20 m. Choose **Add a section on top** twice. Enter yearly costs of `12.000` for section 1, and `6.000` each for sections 2 and 3.

**Enter its tenants.** Every tenant comes in as a newcomer. Open **Newcomer**, and enter the first row below. Leave the antenna's length at 4 m and its wind area at 3 m². Choose **Sign the lease**, and then **Sign**. Do the same for the second row.

| Newcomer's name | Base height | Power |
|-|-|-|
| Rádio Sol | 28 | 12 |
| Celular Sul | 8 | 4 |

**Read the bills.** Signing opens **Bills**. A narrow window leaves out the three middle columns.

| Payer | Height | Wind | Power | Yearly bill |
|-|-|-|-|-|
| Rádio Sol | 6.000,00 | 5.400,00 | 3.600,00 | R$ 15.000,00 |
| Celular Sul | 3.000,00 | 1.800,00 | 1.200,00 | R$ 6.000,00 |
| Owner | 3.000,00 | 0,00 | 0,00 | R$ 3.000,00 |
| All bills | 12.000,00 | 7.200,00 | 4.800,00 | R$ 24.000,00 |

Half of each section's cost is shared by height. Both tenants need section 1, only Rádio Sol needs section 2, and the owner pays for section 3, which nobody reaches. Rádio Sol's antenna is three times as high and draws three times the power, so it pays three quarters of the other two parts.

**Price a newcomer.** Open **Newcomer** again, and enter the name `TV Lua`, a base height of `38` and a power of `8`. The page says "TV Lua would pay R$ 11.700,00 a year", and shows who would gain. No bill changes unless you sign.

| Payer | Today | With the newcomer | Change |
|-|-|-|-|
| Rádio Sol | R$ 15.000,00 | R$ 8.600,00 | −6.400,00 |
| Celular Sul | R$ 6.000,00 | R$ 3.700,00 | −2.300,00 |
| Owner | R$ 3.000,00 | R$ 0,00 | −3.000,00 |

Now drag an antenna or move a slider, and watch every bill change.

## Rules that must always hold

1. The bills add up to the yearly cost, to the centavo, counting the owner's. Each month's add up to a twelfth of it, with odd centavos in the earliest months.
2. In every month, a section's height part is paid only by that month's tenants at or above it. The owner pays it just when there are none.
3. Antennas never overlap on the same face, or stick out above the top.
4. A lease never changes anyone's bill, by even a centavo, in a month outside it. Its tenant pays nothing then.
5. When every lease runs all year, every yearly figure is what sharing the whole year at once gives.
6. Signing gives exactly the antennas and the bill that were quoted. With a single face, a quote is for one antenna, and needs room on just one face. With All three, it's always for three like antennas at one height, one on each face.
7. A section has a bar in "Its price at other heights" just when the newcomer could end in it, and the bar's price is the bill for signing there.
8. No answer to a question erases what another tab saved while that question was open.
9. Ctrl+Z never takes back an earlier entry while it keeps a later one.
10. Scrolling never changes a bill.

## What's proved, and what's only tested

### Proved

The proofs hold for every mast and every position of the sliders. They're about the calculations, and not about what the page draws. They cover rules 1 to 7, though for rule 5 they cover just the yearly bills and their parts. They also cover the following.

- **Shares.** The sliders divide each section's cost to within a centavo of their percentages. Before it's cut into twelfths, each share is within a centavo of what its method gives, and the owner pays for wind or power only as described below. No bill is negative, and a tenant with no antenna pays nothing.
- **Months.** A month's bills follow the three steps below, and each part of a yearly bill is the sum of its months. A tenant has a bill and a statement for just the months of its lease, whose first month is never after its last. A statement has that tenant's name, a line for just the sections that it needs, and lines that add up to its bill.
- **Quotes.** A newcomer gets a price unless there's no gap for it, there are 12 tenants already, or one of them has its name. It's priced on the same sections and sliders, for the months and antennas that it asked for, at the nearest free height, and it displaces nobody. Each bar is at the spot described below.
- **Comparisons.** A comparison lists everyone who pays both before and after, with the two bills that they'd really get. A saved arrangement is compared on its own mast and sliders. No bill is larger than the largest tenant's, and its leaving removes just that tenant and its antennas. A complaint has the tenant's real bills, today and under each method alone, and has a point just as described below.
- **Changes.** The mast accepts a tenant's antenna wherever there's room. A move changes just that antenna's face and height, setting a tenant's months changes just those, and no change to an antenna, a tenant or the sections moves any other antenna. A search or a step finds the free spot described below, if there is one. The sections can change just when 1 to 10 of them would still reach every antenna, and a tenant can add an antenna just when some face has a free meter.
- **Names.** A tenant can be renamed just when the name isn't blank, another tenant's or Owner. A newcomer can be signed just when it has such a name and a price. One with the name of a saved arrangement's tenant is compared as that company, unless that company is on the mast under another name.
- **Questions.** A lease is signed or ended, or a saved arrangement deleted, only after the owner agreed to the question about that very one, and only what she chose is done. Use this and Start an empty mast discard unsaved work only if she gave up that very mast. Every answer counts as Cancel if the page has heard of another tab's save since it asked.
- **Saved arrangements.** Signing, renaming, moving or adding an antenna, and starting an empty mast keep them all. Saving adds one unless its name is taken, and Save it first adds just today's mast.

### Checked as it runs

Stored work and backups are checked as they're read. They're refused if antennas overlap, stick out or have no tenant, if two tenants on a mast have the same id, if a figure is out of range, or if a lease's months are impossible.

### Only tested

- Everything that the page draws is only tested, as is that each button, key, drag and field runs the right calculation. That includes when a question is asked, what it shows and which button gives which answer. The tests compare the page with answers that were worked out by hand, and they follow the example above.
- Rules 9 and 10 are only tested. Swipes were tried with emulated touch and not on a real phone, and stopping a real glide was tried only by hand.
- For rule 8, it's only tested that the page hears of each save, and that a tab which missed one writes nothing over it. A claim rules out asking by the library's plain confirm, but none would notice a question in a new dialog of its own.
- Open a backup, Bring back the example, Undo, Redo and a save in another tab each replace all of your work. No proof says that they keep it or ask first, or that an older backup opens.
- It's only tested that the others save exactly what a newcomer pays, and make up exactly what the largest tenant paid, and that beyond rounding nobody loses by the first or gains by the second. These are tried on generated masts, where the bills are also compared with plain models.
- Ties are only tested, including who gets an odd centavo in a month's first step. So are the sentence that says who would gain most, and which tenants have a last change to show.
- A statement's heights, costs, counts and percentages are only tested, as is how its height part is spread over its lines. So are the rows of Months, a newcomer's first bill, the figures in Costs and Tenants, the spreadsheet, and the reading of typed figures.
- Saving in the browser, the warning before leaving, double clicks and the fit of the page at each width are only tested.
- It's only tested that a calculation always finishes, and that no figure is too large for it. The tests include the largest costs and heights.

## How the bills are worked out

The owner has settled the choices in this section and the next.

- **Height.** Each section's height part is shared equally by the tenants at or above it. A tenant is at or above a section if any part of any of its antennas is higher than the section's base, so ending exactly at the base doesn't count. A tenant counts once, however many antennas it has.
- **Wind and power.** These parts of the whole mast's cost, unused sections included, are shared in proportion to leverage and to kilowatts. Leverage is an antenna's wind area times the height of its middle. The owner pays the whole of a part in a month when no tenant has any leverage, or none draws any power, and otherwise pays none of it.
- **Odd centavos** go to the shares that rounding cut the most, and in a tie to the earlier tenant. So two equal tenants' bills can be a few centavos apart.
- **Months.** Each tenant, and the newcomer, has a first and a last month, both included. They start as January and December, and a first month after the last is refused. Costs, sliders and antennas apply to the whole year. A lease holds its antennas' spots, and counts toward the 12 tenants, all year.

A month's bills are worked out in three steps, and a yearly bill is the sum of its twelve months.

1. A whole year's costs are shared as if only that month's tenants were on the mast.
2. Each share is cut into twelfths, rounded down, and its odd centavos are dealt one to a month, going round. The first share starts at January, and each carries on where the one before stopped: sections from the ground up, then wind, then power, each in the order of Bills.
3. The month bills its own twelfths.

## How the page behaves

### The mast and the panels

- **An antenna** can be dragged up, down or to another face, and goes to the nearest free spot. The arrow keys move it too. A step of 1 m, or 5 m with Shift, goes to the first free spot that's at least that far, or else as far as it can.
- **A slider** saves a finger's tap or sideways drag when the finger lifts. A touch that scrolls the page, or stops it gliding, changes nothing.
- **Bills** itemizes what everyone pays. It and the side view give a part-year tenant's months.
- **Months** shows every payer's twelve bills and its year, and each month's total, with a dash outside a lease. Choosing a tenant's month opens its statement, with the sliders, a line for each section that it needs, for wind and for power, and the total. A statement never gives another tenant's name or bill, and Print puts it alone on paper.
- **Tenants** explains one bill, with the lowest and the highest of any percentage that varies over the year, and edits that tenant. An added antenna is like the tenant's latest, but shorter if no gap is that long. Changing an antenna's kind changes its figures too, if they're still the usual ones for the old kind.
- **End the lease** asks for the last month, or offers Remove from the whole year. It offers every month from the lease's first to December, so it can lengthen a lease too.
- **Costs** has each section's length and yearly cost. It gives the least and the most that's paid for a section if its tenants' months differ. It and the side view say for how many months a section is unused, if that's only some.
- **Complaints** shows the method that each tenant would argue for, and what that would save it, keeping everyone's months. A saving of less than a real counts as none. A tenant has a point just when its bill is at least a real above the cost of the sections that it needs, counted for its months and rounded down to the centavo.
- **Largest leaves** shows who would make up the largest yearly bill, so that tenant can change as the sliders move. It leaves for all its months. That saves the mast nothing and moves no antenna, so nobody gains, apart from rounding. The page says so, and shows who loses most.
- **Saved** keeps arrangements, each of which is a mast, with its tenants' months, and the sliders. A card shows every payer's yearly bill, how that compares with today's, and how it would change if the largest tenant left or today's newcomer joined that card's tenants.
- **Files** downloads the yearly and monthly bills as CSV, and downloads or opens a backup.

### The newcomer

- It's priced for just its months, at every height, and the page gives its first month's bill. If its spot is taken, it's priced at the nearest free one, on any face and however far away.
- Its Face has a fourth choice, **All three**. Wind area and power are then for each antenna, and the page says so. Every price, bar and saved card counts the three, at the nearest height that's free on every face of that mast, or the lower of two. If there's none, it gets no price and can't be signed.
- The three move together, past whatever is in the way on any face, and a sideways move does nothing. Once signed, they're ordinary antennas, each moved, edited or removed by itself. A tenant's Face has only the three faces.
- Each bar is at the highest free spot that ends in its section, and ending exactly at a base counts for the section below. A single antenna tries its own face first, and then left, front and right. A click on a bar moves the newcomer there.
- The next newcomer keeps the antenna and the choice of faces, and starts again with January to December.
- A newcomer is known by its name. One that's signed under a new name and then renamed counts as another company than a saved arrangement's tenant of that name.

### Questions, Undo and saving

- Sign the lease always asks first. It shows the name, months, face or faces, heights, wind area, power and price, with any refusal from the last five seconds. Delete, Open a backup and Bring back the example always ask too.
- Use this and Start an empty mast ask first, unless the mast, its months and the sliders match a saved arrangement, or the mast has no tenants and no costs. Save it first saves them under the next made-up name and goes on, as one step for Undo.
- At any question, Cancel and Escape change nothing, and the second half of a double click isn't an answer. If another tab changes anything while it's open, agreeing does nothing, and the page says so.
- The last 200 changes can be undone, until the page is reloaded or another tab saves. Ctrl+Z is Undo and Ctrl+Shift+Z is Redo, in a field too. But while something is half typed there, Ctrl+Z takes back all of that typing and nothing else, and Ctrl+Shift+Z does nothing.
- If another tab has saved something that this one isn't showing yet, a change here is refused, and the page catches up. A tab whose own save has failed goes on without saving instead.
- The browser asks before the page is left with something half typed, or with a change that it couldn't save.
- Undo, a reload and a backup keep everyone's months and the choice of All three. Older work and backups open with whole years, and with the single face that they had.

### Names and figures

- A name that's typed for a tenant or a saved arrangement is refused if another has it, ignoring case and the spaces around it. A tenant or the newcomer can't be named Owner. Stored work and backups with that name still open, but such a newcomer can't be signed until it's renamed.
- The words are English and the numbers Brazilian, as in R$ 48.000,50. Typing 48,000.50 works too. A figure counts at Enter, or when the focus leaves its field.
- A figure whose only mark is one comma before exactly three digits, such as 48,000, is refused, since it can be read two ways. The message shows how to write it. Otherwise marks between groups of three digits set off thousands, as in 48.000 and 1,234,567, and a last mark before one or two digits begins the decimals.
- From a width of 360 px up, with a mouse or a touch screen, every field shows the whole of any figure that it accepts. Months and the saved cards show all of their figures at any width.

## Limits

- A mast has three faces, up to 10 sections of 5 to 100 m, and up to 12 tenants. Heights are whole meters.
- A change of antennas alters months that were already invoiced, with no warning.
- A saved card prices the newcomer at the nearest free height, without naming that height.
- A saved card doesn't say that a tenant has been renamed since. It shows the old name, and compares it with today's bill under the new one.
- Names that only look alike are accepted, such as one with a doubled space or an invisible character.
- Work is kept in the browser's ordinary store, so a crash of the browser can lose the last minute's.
- A tab that couldn't save doesn't resume saving once another tab has saved, even if there's room again. It says that its changes couldn't be saved.
- A backup of over 20 MB isn't opened. That's more than a browser would store.
- A hand-edited backup opens even with blank or repeated names and colors. One with no list of antennas, or of saved arrangements, opens with none.

## The code

It's all in site/src, with each file's tests and styles beside it. The longer proofs are in site/src/proofs.

| Layer | Files |
|-|-|
| The mast | antenna, rig, month, mast, spots and refusal |
| The bills | blend, split, load, sharing, twelfths, billing, statement and section_use |
| The comparisons | newcomer, what_if, complaints and outlook |
| All that the owner has entered | workbook, whose methods are in the folder of that name, and names |
| The page's state | desk (saving, Undo and other tabs), question, replacing, notices, moving, typing, screen and scene |
| The views | app, stage, sliders, entry, toolbar, the dialogs and the panels |

The first four layers have no vars or views. In the code, a *lease* is a tenant's whole contract, and a *mounting* is one antenna's place on the mast, though stored work calls the mountings `leases`. A *rig* is what's placed in one piece: a single antenna, or a newcomer's three. A *quote* is what the owner is asked to sign.

The page uses Stet's look, extra/data_table, extra/undo, uploads and icons, and the widgets for dialogs, tabs, toasts, tooltips and shortcuts. Months restyles the data table so that its rows wrap, since fourteen columns never fit. Three parts that might have fitted are left out. extra/sortable orders a list, while an antenna has a height and a face. extra/zoomable would take the drag that moves an antenna. extra/panes fills its parent, while here the page scrolls and its columns stack on a phone.
