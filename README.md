# Who Pays for the Mast

A web page for the owner of a Brazilian broadcast mast, whose tenants all think that they overpay. It shares the mast's yearly cost by the height, the wind leverage and the electricity that each one needs, and prices a newcomer's arrival. It has no server, and keeps its data in the browser. It's written in Stet, whose pages are experimental, and has been tried only in Chromium.

    stet run --watch    # serves the page, and prints its address
    stet test           # runs the tests, for which it needs Chromium
    stet prove          # proves the claims
    stet release        # writes the site to site/dist

## Using it

It opens on an example, with made-up companies. To enter your own mast, choose **Files**, and then **Start an empty mast**.

- **Drag an antenna** up, down or to another face, or move it by the arrow keys. Every bill changes as you go.
- **The sliders** blend the three methods.
- **Bills** itemizes what everyone pays. **Tenants** explains one bill, and edits that tenant's antennas. **Costs** has each section's length and yearly cost.
- **Complaints** shows the method that each tenant would argue for, and what that would save it.
- **Newcomer** prices a company that wants space, and can sign it up. **Largest leaves** shows who would make up that tenant's bill.
- **Saved** keeps arrangements. Each shows who would gain if the newcomer joined it, or its largest tenant left.
- The last 200 changes can be undone, until the page is reloaded, or another tab saves. **Files** downloads the bills as CSV, and downloads or opens a backup.

## What's proved

These hold for every mast and every position of the sliders, whenever the calculation returns. That it doesn't overflow is only tested, on a mast with the largest costs and heights.

- **The bills add up to the yearly cost, to the centavo,** counting the owner's. None is negative.
- **Under the height method, a section is paid for only by the tenants at or above it,** in equal shares to within a centavo. The owner pays for a section just when no antenna gets that high. What anyone pays for height is the sum of their shares of the sections.
- **Antennas never overlap on the same face,** or stick out above the top. An antenna is accepted wherever there's room for it. A saved mast or a backup is checked against these rules as it's read.
- The sliders divide each section's cost to within a centavo of their percentages. The wind and power pots are shared to within a centavo of each tenant's proportion. Working out a tenant's leverage and kilowatts is only tested.
- The search for a free spot on a face finds the nearest, if there is one.
- A newcomer that's given a price displaces nobody, and the price is the bill that it would get. No tenant has a larger bill than the one who's called the largest.

## What's only tested

Everything that the page draws, and all of its handlers. Page tests read back its tables, sentences, bars and antennas, and compare them with answers that were worked out by hand. The bills are also compared with a plain model on generated masts. Who gains and by how much, the complaints, reading typed amounts, Undo, saving, files and two tabs at once are tested, and not proved. So is the fit on a phone.

## Where the brief is silent

- A tenant is "at or above" a section if any part of any of its antennas is higher than the section's base. One that ends exactly at the base isn't. A tenant counts once, however many antennas it has.
- Leverage is an antenna's wind area times the height of its middle. The wind and power methods share the whole mast's cost, unused sections included. If no tenant has any leverage or draws any power, the owner pays that pot.
- The largest tenant is the one with the largest bill. Its leaving saves the mast nothing and moves no antenna, so nobody gains by it, apart from rounding. The page says so, and shows who loses most.
- Odd centavos go to the shares that rounding cut the most, and in a tie to the earlier tenant. So two equal tenants' bills can be a few centavos apart.
- A newcomer whose spot is taken is priced at the nearest free one, on any face.
- A mast has three faces, up to 10 sections of 5 to 100 m, and up to 12 tenants. Heights are whole meters.
- The words are English and the numbers Brazilian, as in R$ 48.000,50. Typing 48,000.50 works too.

## The code

It's all in site/src, with each file's tests and styles beside it.

| | Files |
|-|-|
| The rules, with no vars or views | antenna, mast, spots, blend, split, billing, what_if, complaints, outlook and workbook |
| The state | desk (saving and Undo), moving (drags and keys), screen and scene |
| The views | app, stage, sliders, toolbar and the panels |

It uses Stet's look, extra/data_table, extra/undo, uploads and icons, and the widgets for dialogs, tabs, toasts, tooltips and shortcuts. It leaves three parts that might have fitted. extra/sortable orders a list, while an antenna has a height and a face. extra/zoomable would take the drag that moves an antenna. extra/panes fills its parent, while here the page scrolls and its columns stack on a phone.
