# Who Pays for the Mast

A web page for the owner of a Brazilian broadcast mast, whose tenants all think that they overpay. It shares the mast's yearly cost by the height, the wind leverage and the electricity that each one needs, and prices a newcomer's arrival. It has no server, and keeps its data in the browser. It's written in Stet, whose pages are experimental, and has been tried only in Chromium.

    stet run --watch    # serves the page, and prints its address
    stet test           # runs the tests, for which it needs Chromium
    stet prove          # proves the claims
    stet release        # writes the site to site/dist

## Using it

It opens on an example, with made-up companies. To enter your own mast, choose **Files**, and then **Start an empty mast**.

- **Drag an antenna** up, down or to another face, or move it by the arrow keys. Every bill changes as you go.
- **The sliders** blend the three methods. A tap or a sideways drag is saved when the finger lifts. A touch that scrolls the page, or stops it gliding, changes nothing.
- **Bills** itemizes what everyone pays. **Tenants** explains one bill, and edits that tenant's months and antennas. **Costs** has each section's length and yearly cost.
- From a width of 360 px up, with a mouse or a touch screen, every field for a figure shows the whole of any figure that it accepts, as the page writes it.
- **Complaints** shows the method that each tenant would argue for, and what that would save it.
- **Newcomer** prices a company that wants space, and can sign it up. **Sign the lease** always asks first, with the name, months, face or faces, heights, wind area, power and price, and with any refusal from the last five seconds. **Largest leaves** shows who would make up that tenant's bill.
- **Its price at other heights** has one bar for each section in which the newcomer could end, at the highest free spot that ends in it. Ending exactly at a section's base counts for the section below. With a single face any face will do: its own first, and then left, front and right. A click on a bar moves the newcomer there.
- **Saved** keeps arrangements. Each shows, in a window of any width, every payer's yearly bill, how that compares with today's, and how it would change if the newcomer joined or the largest tenant left. **Delete** always asks first.
- **Use this** and **Start an empty mast** ask first, unless the mast and sliders match a saved arrangement, or the mast has no tenants and no costs. **Save it first** saves them under the next made-up name and goes on, as one step for Undo.
- **Open a backup** and **Bring back the example** always ask first.
- At any question, Cancel and Escape change nothing, and the second half of a double click isn't an answer. If another tab changes anything while it's open, agreeing does nothing, and the page says so.
- The last 200 changes can be undone, until the page is reloaded, or another tab saves. Ctrl+Z is Undo and Ctrl+Shift+Z is Redo, in a field too. But while something is half typed there, Ctrl+Z takes back all of that typing and nothing else, and Ctrl+Shift+Z does nothing.
- **Files** downloads the bills as CSV, and downloads or opens a backup.

These must always hold.

- Scrolling never changes a bill.
- Ctrl+Z never takes back an earlier entry while it keeps a later one.
- No answer to a question erases what another tab saved while that question was open.
- A section has a bar just when the newcomer could end in it, and the bar's price is the bill for signing there.

## Billing by the month

Each tenant, and the newcomer, has a first and a last month, both included. They start as January and December, and a first month after the last is refused. Costs, sliders and antennas apply to the whole year. A lease holds its antennas' spots, and counts toward the 12 tenants, all year.

A month's bills are worked out in three steps.

1. A whole year's costs are shared as if only that month's tenants were on the mast. So the owner pays a section's height part in any month when none of them reaches it.
2. Each share is cut into twelfths, rounded down, and its odd centavos are dealt one to a month, going round. The first share starts at January, and each carries on where the one before stopped: sections from the ground up, then wind, then power, each in the order of Bills.
3. The month bills its own twelfths.

A yearly bill, and each part of it, is the sum of its twelve months. Three rules must always hold.

- A lease never changes anyone's bill, by even a centavo, in a month outside it. Its tenant pays nothing then.
- Each month's bills add up to a twelfth of the yearly cost, with odd centavos in the earliest months. In every month, a section's height part is paid only by that month's tenants at or above it, or else by the owner.
- When every lease runs all year, every yearly figure is what sharing the whole year at once gives.

On the page:

- **Months** shows every payer's twelve bills and its year, and each month's total, at any width. Outside a lease it shows a dash. The spreadsheet has the twelve months too.
- Choosing a tenant's month there opens its **statement**, with the sliders, a line for each section that it needs, for wind and for power, and the total. It never gives another tenant's name or bill. **Print** puts it alone on paper.
- **Newcomer** prices only its months, at every height, and gives its first month's bill. Sign's question shows the months, and the price for them.
- **End the lease** asks for the last month, or offers **Remove from the whole year**. It offers every month from the lease's first to December, so it can lengthen a lease too.
- The largest tenant has the largest yearly bill, and leaves for all its months.
- **Complaints** keeps everyone's months under each method. The cost of the sections that a tenant needs counts only its months, rounded down to the centavo.
- The side view and Bills give a part-year tenant's months, and a section that's unused in only some months says how many, there and in Costs. Costs gives the least and the most that's paid for a section if its tenants' months differ. Where a tenant's percentage of leverage or electricity varies, **Tenants** gives the lowest and the highest.
- Undo, saved arrangements and backups keep the months, and changing a tenant's is unsaved work. The newcomer's are no part of an arrangement, so a saved card prices them among its own tenants. Older work and backups open with whole years. A backup with impossible months is refused.

## A newcomer on every face

The newcomer's Face has a fourth choice, **All three**. It then has three like antennas, one on each face, at the same height. Wind area and power are for each antenna, and the page says so. Two rules must always hold.

- With All three, a price is always for three antennas at one height, and signing gives exactly the antennas and the bill that were quoted.
- With a single face, a quote is for one antenna, and needs room on just one face.

On the page:

- Its price, its first month's bill, everyone's change, its price at other heights and the saved cards all count the three. A price is at the nearest height that's free on every face of that mast, however far that is, or the lower of two. If there's none, the newcomer gets no price and can't be signed.
- Dragging any of the three, the up and down keys, and the bars for other heights move them together, past whatever is in the way on any face. A sideways move does nothing.
- Sign's question says that there are three. Once signed, they're ordinary antennas, each moved, edited or removed by itself. A tenant's Face has only the three faces.
- Undo, a reload and backups keep the choice. So does the next newcomer, which keeps the antenna too, and starts again with January to December. Older work and backups open with the single face that they had.

## Limits

The owner has chosen to leave these as they are.

- A saved card prices the newcomer at the nearest free height, without naming that height.
- A saved card doesn't say that a tenant has been renamed since. It shows the old name, and compares it with today's bill under the new one.
- Names that only look alike are accepted, such as one with a doubled space or an invisible character.
- A backup that lacks a list is accepted. With no list of antennas, or of saved arrangements, it opens with none.
- Antennas apply to the whole year, so a change of antennas alters months that were already invoiced, with no warning.
- A tab that couldn't save doesn't resume saving once another tab has saved, even if there's room again. It says that its changes couldn't be saved.

## What's proved

These hold for every mast and every position of the sliders. They're about the calculations, and not about what the page draws: see "Where the proofs stop" below.

**The brief's three rules**

- **The bills add up to the yearly cost, to the centavo,** counting the owner's. None is negative, and a tenant with no antenna pays nothing.
- **Under the height method, a section is paid for only by the tenants at or above it,** in every month, and the owner pays for it only if none of that month's tenants gets that high. The tenants who pay for it have shares that are equal to within a centavo, before they're cut into twelfths. What anyone pays for height in a month is the sum of their shares of the sections.
- **Antennas never overlap on the same face,** or stick out above the top. The mast accepts a tenant's antenna wherever there's room for it.

**Months**

- **A lease never changes anyone's bill in a month outside it.** That month's bills are the same with or without it, whatever its antennas and its other months are. Its tenant has a bill in each month of the lease, and in no other.
- **Each month's bills add up to a twelfth of the yearly cost,** with odd centavos in the earliest months.
- **When every lease runs all year,** each part of each yearly bill is what sharing the whole year at once gives.
- A month's bills follow the three steps under "Billing by the month". Which tenant gets an odd centavo in the first step is only tested.
- Each part of a yearly bill is the sum of its twelve months.
- A statement exists just for the months of a lease. It has that tenant's name, a line for just the sections that it needs, and lines that add up to its bill for the month.
- A lease's first month is never after its last.

**The other two methods**

- The sliders divide each section's cost to within a centavo of their percentages.
- A month's tenants share the wind part of the cost in proportion to area times height, and the power part in proportion to kilowatts. Each share is right to within a centavo, before it's cut into twelfths.
- The owner pays the whole wind part in a month when no tenant has an antenna, and the whole power part when none draws power. Otherwise she pays none of them.

**Who would gain**

- A comparison lists everyone who pays both before and after, with the two bills that they'd really get. The change is the difference between those.
- A newcomer is priced on the same sections and sliders, with the months and the antennas that it asked for, at the nearest free height. That may be on another face, or far from the height that it asked for. It displaces nobody, and the price is the bill that it would get.
- A newcomer always gets a price, unless there's no gap for it, there are 12 tenants already, or one of them has its name.
- If it has a price, it has exactly one bar for each section in which it could end, and none for any other. The bar is at the highest free spot that ends there, on the first free face in the order above, and is just the quote that the newcomer gets once it has moved there.
- With All three, each of those prices, and each saved card's, is for exactly three like antennas at one height, one on each face, and a spot or a gap has to be free on every face. With a single face, it's for exactly one antenna.
- A newcomer with the name of a tenant in a saved arrangement is compared as that company, unless that company is on the mast under another name.
- No tenant has a larger yearly bill than the one who's called the largest. What remains when it leaves is the same arrangement, less just that tenant and its antennas.
- A saved arrangement's bills and both of its "what if"s are worked out on its own mast and sliders.
- A complaint has the tenant's real bills, today and under each method alone. The tenant has a point just when its bill is at least a real above the cost of the sections that it needs. That cost is for its months, and is rounded down.

**Changes**

- Placing or removing an antenna, adding, renaming or removing a tenant, and changing the sections leave every other antenna where it was. A change to the sections is accepted just when the mast would have 1 to 10 of them and still reach every antenna.
- Setting a tenant's months changes nothing else on the mast.
- A move changes just that antenna's face and height. The search for a free spot finds the nearest, if there is one. A step up or down, of 1 or 5 m, goes to the first free spot that's at least that far, or else as far as it can. For a newcomer's three, the search and the step count only heights that are free on every face.
- A tenant can add an antenna just when some face has a free meter, and can be renamed just when the name isn't blank, another's or Owner.
- The newcomer can be signed just when it has a price, and a name that isn't blank, a tenant's or Owner.
- These rules ignore a name's case and the spaces around it. A doubled space or an invisible character makes a different name, even if it looks the same.
- Signing, renaming a tenant, moving or adding an antenna, and starting an empty mast keep the saved arrangements. Saving adds one unless its name is taken.

**Signing, ending and losing work**

- A lease is signed only after the question about that very lease was answered with Sign. Its name, months, antennas and price are then those on the mast and in the bills, and it has no other antenna. The next newcomer keeps the antenna, and the choice of one face or all three.
- End the lease acts only after the question about that very tenant, and does just what was answered: it sets the last month, or removes the tenant and its antennas.
- Use this and Start an empty mast discard a mast that has tenants or costs only if it's saved with its sliders, or the question about that very mast was answered with Replace. Save it first adds just that mast to the saved arrangements.
- Delete removes just one saved arrangement, and only after the question about that one was answered with Delete.
- Every answer to a question counts as Cancel if the page has heard of a save in another tab since it asked. That it hears of each save, and that a tab which missed one writes nothing over it, is only tested.

**Where the proofs stop**

- Open a backup, Bring back the example, Undo, Redo and a save in another tab each replace the mast and all the saved arrangements. No proof says that these keep your work, or ask first.
- A claim rules out asking by the library's plain confirm, which knows nothing of other tabs. None would notice a question in a new dialog of its own.
- It's only tested that each button and field runs the right calculation on the right figures, and that the page shows the answer. So is what a question shows, and which button gives which answer.
- It's only tested that a calculation always finishes, and that no figure is too large for it. The tests include a mast with the largest costs and heights.

## What's checked as it runs

A saved workbook or a backup is checked as it's read. It's refused if antennas overlap, stick out or have no tenant, if two tenants on a mast have the same id, if a figure is out of range, or if a lease's months are impossible. Its names aren't checked for repeats.

## What's only tested

- Everything that the page draws, and all of its handlers. Page tests read back its tables, sentences, bars and antennas, on sections of equal and unequal lengths, and compare them with answers that were worked out by hand.
- A statement's heights, costs, counts and percentages, how its height part is spread over its lines, and that nothing else is printed with it. Also the rows of Months, a newcomer's first bill, the yearly shares in Costs, the count of unused months, and the ranges in Tenants.
- That the others save exactly what a newcomer pays, and make up exactly what the largest tenant paid. Beyond rounding, nobody loses by the first or gains by the second. These are tried on generated masts, on which the yearly shares and the twelfths are also compared with plain models.
- That Face's choice reaches the quote, that a click on a bar moves the newcomer to its spot, that a drag, a key or a bar moves a newcomer's three together, and that a sideways move does nothing.
- The sentence that says who would gain most, how ties are broken, and which tenants have a last change to show.
- That a backup brings back everything, that one from before there were months opens with whole years, that one from before All three opens with its single face, and that neither a backup nor the example replaces anything unless the owner agrees.
- The questions: when they're asked, Cancel and Escape, the refusals that they repeat, and another tab's change while one is open.
- That scrolling changes nothing. Swipes are tried from each kind of control, with emulated touch and not on a real phone. Stopping a glide was tried only by hand.
- Reading typed amounts, the spreadsheet, Undo and its keys in each kind of field, double clicks, saving in the browser, the warning before leaving, two tabs at once, the fit on a phone, and the room in each field at every twentieth width from 360 to 1,500 px.

## Where the brief is silent

The owner has settled these.

- A tenant is "at or above" a section if any part of any of its antennas is higher than the section's base. One that ends exactly at the base isn't. A tenant counts once, however many antennas it has.
- Leverage is an antenna's wind area times the height of its middle. The wind and power methods share the whole mast's cost, so tenants pay those parts of unused sections too. If no tenant has any leverage or draws any power, the owner pays that pot.
- The largest tenant is the one with the largest yearly bill, so it can change as the sliders move. Its leaving saves the mast nothing and moves no antenna, so nobody gains by it, apart from rounding. The page says so, and shows who loses most.
- Odd centavos go to the shares that rounding cut the most, and in a tie to the earlier tenant. So two equal tenants' bills can be a few centavos apart.
- A newcomer whose spot is taken is priced at the nearest free one, on any face.
- A name that's typed for a tenant or a saved arrangement is refused if another has it, even in a different case. A tenant or the newcomer can't be named Owner, in any case. Stored work and backups that have that name still open, but such a newcomer can't be signed until it's renamed.
- A newcomer is known by its name. One that's signed under a new name and then renamed counts as another company than a saved arrangement's tenant of that name.
- An added antenna is like the tenant's latest, but shorter if no gap is that long. Changing an antenna's kind changes its figures too, if they're still the usual ones for the old kind.
- A figure counts at Enter, or when the focus leaves its field. The browser asks before the page is left with one half typed, or with a change that it couldn't save.
- If another tab has saved something that this one isn't showing yet, a change here is refused, and the page catches up. A tab whose own save has failed goes on without saving instead.
- A complaint counts a saving of less than a real as none. A tenant has "a point" only if its bill is at least a real above the cost of its sections, whatever its months.
- Work is kept in the browser's ordinary store, so a crash of the browser can lose the last minute's.
- A hand-edited backup opens even with blank or repeated names and colors.
- A backup of over 20 MB isn't opened. That's more than a browser would store.
- A mast has three faces, up to 10 sections of 5 to 100 m, and up to 12 tenants. Heights are whole meters.
- The words are English and the numbers Brazilian, as in R$ 48.000,50. Typing 48,000.50 works too.
- In any field, a figure whose only mark is one comma before exactly three digits, such as 333,333 or 48,000, is refused, since it can be read two ways. The message shows how to write it. Otherwise marks between groups of three digits set off thousands, as in 48.000 and 1,234,567, and a last mark before one or two digits begins the decimals.

## The code

It's all in site/src, with each file's tests and styles beside it. The longer proofs are in site/src/proofs.

| | Files |
|-|-|
| The rules, with no vars or views | antenna, month, mast, spots, blend, split, load, sharing, twelfths, billing, statement, what_if, complaints, outlook and workbook |
| The state | desk (saving and Undo), moving (drags and keys), typing (what's half typed), question and replacing (asking first), screen and scene |
| The views | app, stage, sliders, toolbar, statement_dialog and the panels |

It uses Stet's look, extra/data_table, extra/undo, uploads and icons, and the widgets for dialogs, tabs, toasts, tooltips and shortcuts. Months restyles the data table so that its rows wrap, since fourteen columns never fit. It leaves three parts that might have fitted. extra/sortable orders a list, while an antenna has a height and a face. extra/zoomable would take the drag that moves an antenna. extra/panes fills its parent, while here the page scrolls and its columns stack on a phone.
