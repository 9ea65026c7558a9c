# Trees That Shrank

Crews measure the same numbered eucalyptus trees every year, and some seem to shrink, double or return from the dead. This page helps a forester to put those records right. It shows each odd tree beside its neighbors' growth, and ranks explanations such as swapped tags, a slipped row, a girth entered as a diameter, a misplaced decimal or reversed digits. Your decision on each tree is a *verdict*. The verdicts give you cleaned records, revised plot growth, volume per hectare and a list for the field crew.

The page has no server, and your work is saved only in your browser.

## Running it

It's written in Stet, whose pages are experimental. Run these commands in the project's folder.

    stet run --watch    # serves the page locally, and needs Node 22.15 or later
    stet test           # runs the tests
    stet prove          # proves the claims
    stet release        # writes the site to site/dist

## Repairing your first tree

1. The page opens on a made-up sample. Press **Paste visits**, and paste these diameters, which are in centimeters.

   ```
   tree,2024,2025
   1,10,12
   2,16,18
   3,12,14
   4,14,160
   ```

2. The dialog says "Found 8 measurements of 4 trees in 1 plot." Press **Check these visits**.
3. The queue opens on "Tree 4 grew 11.4-fold". The first explanation, "Misplaced decimal", is already picked, and says "In 2025, 160.0 divided by 10 is 16.0 cm."
4. Press **Accept this repair**, and then **See the revised growth**. From 2024 to 2025, the trees grew 38.00 ± 36.00 cm a year as written, and 2.00 ± 0.00 as revised.

In the queue, you can pick any explanation to see what it would change. Then you accept it (A), order a remeasurement (R) or keep the value (K). N and P move through the queue, and U undoes.

You can download the **Records**, the **Growth** by tree and per hectare, and the **Field list**, which also prints. When the crew is back, type what they found into the field list. **Verdicts** lets you take a decision back.

Your own visits can come from a spreadsheet or a CSV file. Give each visit a column, as above, or give each measurement a line, under headings such as `Parcela;Linha;Árvore;Data;DAP`. For volumes, add heights in meters and the plot's area in m², as "Ht 2025" and "plot area", or "Altura" and "Área da parcela".

## What's proved, and what's only tested

The claims are in site/src/rules. What's proved holds for every paste and verdict, while what's only tested has been tried on examples. Three gaps apply to everything below.

- **Understanding the paste is only tested.** That covers splitting it into lines and cells, what a heading, a unit, a word or a number means, where each tree stands along its row, and accepting a good paste. If a heading is misunderstood, the proofs just carry the wrong column through to the results.
- **Nothing proves that a repair is the right one,** or that the right one is offered. Finding odd trees, the ranking, which button is highlighted and the arithmetic of each correction are only tested.
- **The page itself is only tested.** That covers its buttons, warnings and tables, how it spells numbers and dates, saving, and keeping tabs in step. Nor is it proved that it never crashes.

### A swap or a row shift never invents or loses a measurement

It's proved that either one leaves every visit with the very same measurements, and that a shift which is offered includes the odd tree and stays in its row. Any repair moves or marks just the values that it names, and changes no other tree or visit. The cleaned values are the pasted ones with each verdict applied once, in order.

A verdict would be skipped if it named a tree or visit that its plot lacks. That the page offers no such repair is only tested.

### Each tree has at most one measurement per visit

It's proved that a plot lists each row and number once, with its own tag, and that each date falls in just one visit. A second value for a tree is held apart, and doesn't overwrite the first. That tree is in the queue until you settle the value, unless it's waiting or you've kept both. The records and their download never have two lines for one tree and visit.

It's only tested that the page won't let you keep both, and that the earlier line counts as the first.

### Original sizes and heights are always kept

These statements are proved.

- Once a paste is accepted, every size in the columns that are used is kept as written, for its line's plot, tree and date, and none is made up. A girth with its diameter beside it is kept with that diameter.
- Each measurement gets the height that its line gives for that visit, unless it's the line's second value there.
- Lines go to the same plot only if they have the same stand and plot.
- Whatever the verdicts, each measurement is held exactly once and unchanged, with its height and any correction beside it.
- The records and their download give every original and its cleaned value under its own tree and visit, and the heights that were pasted for each tree. A record that isn't marked as changed is just as it was written.
- They show a height as measured just when it's usable and came with the tree's present diameter. That leaves out a tree that's dead or waiting, and a diameter that was set aside or remeasured.

It's only tested that no cell is read twice, that the notes say what changed, and that every height from 1.3 to 70 is usable.

### Trees awaiting remeasurement are left out of the estimates, and counted separately

These statements are proved.

- A tree waits from when you order its remeasurement until you save the crew's figure, and no other tree waits.
- A new order is for its plot's latest visit. The crew's figure goes to that tree and visit, and changes no other measurement.
- The field list and its download have exactly the waiting trees, each with that visit's date, and the records mark just those as waiting.
- Growth, both as written and as revised, counts the waiting trees and uses none of them. It uses every other tree that has both diameters. Its download gives both rates, the trees used and the trees waiting, for each interval of each plot.
- A waiting tree counts as a blank in the other trees' heights and in every figure per hectare, as written and as revised, so those come out the same whatever its diameters and heights are. In the records and their download, it has only its height as pasted.

Working out the means and errors, and telling dead trees from unpaired ones, are only tested.

### The headings decide which columns are read, and you're shown which

It's proved that the plot, the tree, the date and the diameter are each read from the column whose heading ranks best, in any order of the columns, and that a tie refuses the paste. The columns that are listed as read are just those that were chosen, each as what it was chosen for, and every other heading is named as unused. The plot, row, tree, date, status, sizes and heights come from the listed columns.

How headings are ranked is only tested. It's also only tested that the position and the area come from their listed columns, and that no heading is in both lists.

### A girth column's value isn't divided again, and you can repair one tree alone

It's proved that, whatever the verdicts, a value from a girth column is never repaired as "Girth entered as diameter". It's also proved that if a listed girth repair would change the tree that you're judging, the same repair is listed for that tree alone.

Leaving that explanation off a girth's list is only tested, as are the other [rules for girth repairs](#girth-repairs).

### A verdict never falls on a measurement that you didn't judge, or is lost without a warning

It's proved that you can take a verdict back just when no later one is about the same trees. These statements about a new paste are proved too.

- A plot keeps all of its verdicts in order, or none of them. It keeps them if it's unchanged and on the same lines of the sheet, whatever trees another plot gains.
- It keeps them only if it has all of its old trees and dates, with the same diameters and dead marks, both as written and as cleaned. That's checked on every paste. Heights aren't compared.
- Each kept repair, order and crew's figure is for the same trees and dates, and the same trees wait. No kept verdict changes a new tree or a new visit, and no new tree waits.
- No verdict is lost unless fewer would be kept than you have, which is when the dialog warns you.
- The list of new trees has just those that a plot gains while keeping verdicts, in the records' order.

These statements are only tested.

- The dialog shows that warning, and names the first ten new trees.
- A plot that has only gained trees or visits keeps its verdicts, and undoing them then does what it did before.
- Adding trees to one plot changes no other plot's figures, or its verdicts when its lines move down.
- A value that you kept as it is stays out of the queue after a new paste.

[Older saved work](#older-saved-work) says what's proved of work from an earlier edition of the page.

### The volumes balance

For volumes that are whole numbers, it's proved that opening + grown + new − died − missing = closing, with no tree in two of those four parts. The page does the same sums with fractions, and it's only tested that those balance, apart from rounding. Which part a tree goes in is only tested too, as is putting each figure under its own heading.

It's also proved that no estimated height exceeds its visit's tallest usable one, and that an area is used only if it's from 20 to 10000 and all the cells that were found for its plot agree. Finding those cells is only tested.

### Everything else is only tested

That includes the estimates of height, the arithmetic of volumes and of figures per hectare, the form factor, and that heights and areas cost no verdicts and change no queue or ranking. Three tests compare the four downloads with a plain model, on generated pastes and verdicts.

The ranking's weights were set by judgment, and tried only on simulated plots. Those had 40 trees and four visits, and one planted mistake in a tree or a few neighbors. Where anything is flagged, the first explanation restores the truth for at least 90% of swaps, 70% of shifts and 95% of girths and decimals. Those figures don't cover plots with only two visits, or a whole row or plot of girths.

## Other rules and limits

### Headings

Headings can be in English or Portuguese, in any case and with or without accents. They're known by these whole words, set apart by spaces, underscores or round brackets. If a heading has two, the one that's lower in the table counts.

| Column | Words |
|-|-|
| Stand | stand, talhão |
| Plot | plot, parcela, parc |
| Row | row, linha, fila |
| Position in the row | position, pos, posição, cova |
| Tree | tree, tag, árvore, arv, placa |
| Date | date, year, data, ano |
| Status | status, situação |
| Diameter | DBH, DAP, diameter, diâmetro |
| Girth | girth, GBH, CBH, CAP, circunferência |

No list of words is complete, so the dialog shows each heading with what it's read as, or as unused, and a misread one is yours to notice there. Unused columns aren't in the downloads. These rules choose the columns, in this order.

1. A heading with the word copa, crown, classe or class is never used, and one with idade or age is used only for sizes or heights. One that gives heights, or has any of the words planted, área, area, altura, height, anterior or previous, is never used for anything but heights or the area. Nor is one with plantio or planting, unless it's for the row, as "Linha de plantio" is.
2. Of a date (date, data) and a year (year, ano), the date is used.
3. Of several headings for the same thing, one that is only the known word, with or without a unit (mm, cm or m), is used before those with further words. For heights and the area, a visit's date and the "da" of "Área da parcela" aren't further words.
4. If two columns still stand for the same thing, the paste is refused. The message names both, so that you can rename or remove one.

A CAP isn't a DAP's rival, and nor are columns of sizes that are headed by a visit's date. If one visit has two, both are read, the one on the left is the first value, and their trees come to the queue as written twice. Beside such columns, those for a date, a status or an undated diameter aren't used, however many there are.

### Units

- Sizes are in centimeters. If a column that would be read is headed in another unit of length, the paste is refused, and nothing is converted.
- Sizes, heights and areas all know the same lengths. Those are mm, cm and dm, with their plurals in full, such as millimeters, millimetres or milímetros; m, meter, metre, metro and their plurals; and km, inch, inches, pol, polegadas, ft, foot, feet, pés, yd and yards.
- The word "in" means inches where it ends the heading, or comes before a period, a comma or a closing bracket. So "DBH in 2024" is read.
- Heights and areas also know m³, %, sqft, ha, hectare, ac, acre, alqueire, and the plurals of those in full. Square meters are m², m2, sqm, or meters with square, sq or quadrados.
- The tape's height isn't the unit of the sizes. That's 1.3, 1.30 or 1.37 m, 4.5 ft, or any length from 1 to 2 m after "at" or "a". So "DBH at 4.5 ft (cm)" and "DBH at 4.5 ft" are both read as centimeters.

### Lines, plots, trees and dates

- A file can be in UTF-8 or Latin-1, but not UTF-16.
- A line that can't be read stops the whole paste, and so do ditto marks (") that would run two trees' lines together.
- A stand becomes part of the plot's name, and the paste is refused if that would give two plots the same name. Names are compared as written, so "01" and "1" are different plots.
- A tree has one stem. It's known by its row and number, so a mistyped row splits it in two, and neither half may be queued.
- Without a row column, a plot is one row. Without a position column, a row's trees are taken to stand in the order of their numbers, and a spot that's blank at every visit isn't counted.
- A date is written as 2025-03-17 or 17/03/2025. The day always comes before the month, so 3/10/2024 is in October, with no warning. A year alone means 1 July. So does a heading such as "DAP nov 2025", and you're warned of that.
- A visit takes in the 30 days after its first date, so a mistyped date can make a visit of its own. If a visit has values for fewer than a quarter as many trees as its plot's fullest, it's read, but you're warned in the dialog and beside that plot's growth. Values count as they were pasted, including marks for dead trees. Any other mistyped date is yours to notice.

### Girths and dead trees

- A column of girths is converted to diameters. If its heading also has a word for diameter, as "DBH from girth" does, the paste is refused, and the message names the heading.
- A CAP beside a DAP counts only where the DAP is blank. Otherwise repairs work on the DAP, and the records and their download give both as the original, as in "14,96 (CAP 47)".
- A dead tree is written as dead, standing dead, x, morta, morto, morta em pé, morto em pé, m, falha or f, in any case and with or without accents, or as a size of 0. If a status column says so, any size beside it is kept as part of the original.
- No other status is taken as dead, since a tree with "ponta morta" is alive. If the status column is used, the dialog lists each other status that isn't blank, as it was written and with its number of lines. An unknown word for dead is yours to notice there.
- A DAP of 0 beside a CAP above 0, even one such as "47 cm", refuses the paste, unless that line's status is used and says dead. Beside a blank CAP it's a dead tree, even if a formula gave it, and a DAP of 10 beside a CAP of "morta" is a living one. Neither gets a warning.

### Heights and areas

- A heading with altura, height or Ht gives heights in meters. It doesn't if it has another unit, or dominante, dominant, comercial, commercial, anterior or previous. If it would give heights but also has a word for diameter, girth or planting, as "Altura do DAP" does, it isn't used at all.
- Where each visit has a column, heights need the very date of a column of sizes. So "Ht 2025" goes with "DAP 2025" or "CAP 2025", but not with "DAP 17/03/2025".
- A height that's blank, "-", "NA" or 0 is unmeasured. Anything else but a number from 1.3 to 70 is kept, but not used. A height with neither a size nor a dead mark beside it isn't read. The dialog lists those last two kinds by line.
- A height goes wherever its diameter goes, and correcting the diameter's number leaves it alone. Where a line has two diameters for one visit, the height stays with the first, so the tree gets an estimate if you keep the second.
- Heights and areas never bring a tree to the queue or change the ranking. So **a plausible but wrong height is yours to notice,** and it also moves its visit's estimates.
- If you paste the records' download back in, its estimated heights are read as measured ones.
- A heading with both área or area and parcela or plot gives the plot's area, if it has no unit but square meters. With basal too, it isn't used at all.
- One line is enough to give the area, even a line with no measurement, and a blank, "-" or "NA" gives nothing. If a plot's lines disagree, or give anything but a number from 20 to 10000, it has no area, and those lines are named in the dialog and in **Growth**.

### Odd trees

- A tree is odd if it lost more than 0.5 cm, grew over four standard deviations more than its plot and size suggest, came back from the dead or was written twice.
- A tree that was measured only once is odd if it's far from the plot's median size. No other tree's size is checked, so one that's wrong in the same way at every visit isn't queued. Nor is a swap between trees of about the same size noticed.
- Usual growth comes from the plot's medians, or is 2 ± 1.5 cm a year where too few trees can be used. Those medians only serve to flag and rank, and they include waiting trees.
- Keeping a value answers that one oddity, so the tree may come up again for another. A tree that was written twice can't be kept as it is.
- A line that's pasted twice counts as two values, and the first explanation may give the copy to a tree that wasn't measured.

### Explanations

- A fit compares the explanations that were tried with each other. It isn't the chance that one is true.
- Swaps are tried with the 24 nearest trees, for one visit or from that visit on. With only two visits, the first one's order is trusted.
- A shift stays within one planting row. The value that's pushed off one end, usually a blank or a dead tree's mark, fills the gap at the other. Each end has to be within 12 trees of the odd one, or at the row's end, so a long slip in the middle of a row isn't offered. A slipped row names only its two ends.
- Reversed digits and a misplaced decimal are put right in the number as the crew wrote it, which gives the same diameter as pasting the right number would have. So 64 under CAP becomes 46, a diameter of 14.64 cm.
- Suppose that a tree has only two diameters, and the first is from half to one and a half times its visit's median, both included. Then **Order remeasurement** is highlighted for a girth, decimal or digits repair of that first value alone, though you can still accept it. The median is of all that visit's diameters as they now stand, however few.

### Girth repairs

- "Girth entered as diameter" rounds to the millimeter, so 50.3 becomes 16.0 cm, though a CAP of 50.3 is read as 16.01.
- For a row or a plot, that repair passes over any value from a girth column, even one that has been moved. "Diameter entered as girth" takes such a value just as it was written.
- Wherever a plot's girth repair is listed, so is that repair for the tree's row, and wherever a row's is, so is that for the tree alone. One that would change nothing is left out.
- Once you pick a repair of a row or a plot, it names the trees that it would change which aren't in the queue, including any that wait. It names the first ten, and counts the rest. They have no bearing on which button is highlighted.
- **A whole visit of girths is yours to judge,** since the numbers can't always say which year is wrong. Wherever multiplying a row or a plot by π is listed, so is dividing those trees at the oddity's other visit, unless that would change nothing. **Accept** is then never highlighted for multiplying. Dividing comes ahead of it, whatever their fits, if it leaves no more trees odd, by the counts that the two explanations give.

### Remeasurements

- The crew's figure stands in for the plot's visit that was latest when you gave the order, whatever is pasted afterwards. So a crew that goes back months later will overstate growth.
- A figure that's typed into the field list counts once you press **Save**. Until then it outlasts a look at another section, or a paste that keeps its order, but not a reload.
- A remeasured tree returns to the queue if it still looks odd.
- What the crew found is never moved or repaired. A girth repair of its row or plot passes over it, and no swap or shift is offered that would move it. So if the crew checks one of two swapped trees, the other has to be remeasured or set aside too, unless you take the figure back.

### Growth, volume and downloads

- Plot growth is the mean yearly gain in diameter and basal area of the trees that were alive at both visits. The figures per hectare stand beside that, and count every living tree.
- A waiting tree is left out of every interval, volume and estimate of height, so the totals are low while any wait. A tree that's still in the queue is included, and the page warns of that.
- A living tree without a usable height gets an estimate from ln(height) = a + b/diameter, fitted by least squares to its plot's usable heights at that visit. That needs three different diameters. If an estimate is needed and can't be made, that visit has no volume, though its trees with measured heights keep theirs.
- A living tree's volume is its cross-section times its height times the form factor. That's 0.45 until you set it in **Growth**, from 0.30 to 0.70. It's for every plot, is saved with your work, and outlasts a new paste.
- For each visit, **Growth** gives living trees, basal area and volume per hectare, from the cleaned records, and counts the waiting trees beside them. For each interval it gives the opening and closing volumes, the net change per year as written and revised, and four parts. *Grown* is the change in trees with a diameter at both visits, and *new* trees have one only at the later visit. Trees with one only at the earlier visit have *died* if they're marked dead at the later, and are otherwise *missing*.
- Figures are rounded only for display, to two decimals, or four for a tree's volume, so the parts may seem to miss their total by a hundredth or two. The form factor is shown as you set it. A figure that can't be worked out is blank, and the page says why.
- The download per hectare has a line for each visit of each plot, with the interval that ends there. The heights and the volume are the last columns of the records' download, and the records' table hides them until a paste has heights.
- Downloads use semicolons and decimal commas if the paste had decimal commas. A paste with only whole numbers gets commas and decimal points, even if it had semicolons.

### Pasting again

- A new paste replaces the old one, and can't be undone.
- A plot keeps its verdicts if it still has all of its old trees and dates, and those trees have the same values at those visits, both as written and as repaired. It may gain any number of trees, in any row, and visits at any date. Its heights and area may change, and so may a tree's tag or position.
- Otherwise the plot loses all of its verdicts. You're warned first, but the warning doesn't name the plot. Copying the crew's figure into your own sheet has that cost. So does a new line that's dated a little before its visit, since it moves the visit's date.
- The dialog names the first ten trees that each plot gains while keeping verdicts, and counts the rest. A mistyped number is yours to notice there.
- A slipped row, a repair of a row or a plot, and a swap over several visits all pass over what has been added since, though they keep their titles. So if a new tree's value is a girth too, it keeps that, and comes to the queue only if it looks odd, which a small one may not.
- A new tree counts like any other, so it can change what's usual in its plot, and so which old trees look odd.

### Several tabs

Tabs share your work. If one has missed another's change, as a sleeping tab can, its next verdict, undo or paste isn't carried out. It catches up, and asks you to try again. A paste dialog that was open during another tab's paste still has the old text, and accepting that replaces the newer visits.

### Older saved work

An earlier edition of the page may have read your text by other rules, which site/src/rules/editions.stet lists.

- If the text is now read differently or refused, the page says so until your next verdict or paste. Your text is still there to mend, and a plot keeps its verdicts only if it would after a new paste.
- A heading of heights or areas that's now unused costs no verdicts. Work with rival headings for them is refused until you mend it, and then has its verdicts.
- If the first edition saved text that's now refused, it keeps no verdicts, unless that's only over headings for heights or areas. That edition could also take "plot area" for the plot's name, and such work is read differently.
- An accepted repair gives the same diameters wherever the text is read as before. The exception is a repair to a girth that the first edition saved. It's kept, but it's worked out by today's rules, so it may give another diameter or do nothing. The page lists such verdicts when it opens, for you to check.
- A waiting order that was saved without its visit takes its plot's latest visit in the saved text. If the crew has already answered it, their figure stays where it is, and goes back there if you take it back and type it again.

It's proved that older work keeps every verdict that had an effect, unless it's now read differently or refused. What's proved of the verdicts that outlast a new paste holds for these too, and it's proved that such a waiting order gets that latest visit. The rest is only tested, including that the work is checked against what the older page showed.

## Stet's parts

The page uses the starter's look, data_table, tabs, dialog, toasts, shortcuts, uploads and icons. It leaves out undo, since the saved verdicts are already the history, and zoomable, since the map is cropped around the odd tree. It leaves out panes, since the columns follow the window's width, and diff_view, since that compares text and not single numbers. It needs no menus, combobox or tooltips, since one plain select picks the plot, and the buttons have labels.
