# Trees That Shrank

Crews measure the same numbered eucalyptus trees every year, and some seem to shrink, double or return from the dead. This page puts those trees in a queue, each beside its neighbors' growth. It tries swapped tags, slipped rows, girths entered as diameters, misplaced decimals and reversed digits, and ranks them by fit. Your verdicts give cleaned records, revised plot growth, volume per hectare and a list for the field crew.

It has no server, and your work is saved only in your browser. It's written in Stet, whose pages are experimental.

    stet run --watch    # serves it locally, and needs Node 22.15 or later
    stet test           # runs the tests
    stet prove          # proves the claims
    stet release        # writes the site to site/dist

## Using it

1. The page opens on a made-up sample. Press **Paste visits** to paste your own from a spreadsheet, or to open a CSV file. Give each visit a column, or each measurement a line:

       plot,row,tree,2024,2025          Parcela;Linha;Árvore;Data;DAP
       A,1,1,9.2,11.4                   A;1;1;18/03/2024;9,2
       A,1,2,14.0,dead                  A;1;1;17/03/2025;11,4

   For volumes, add heights in meters and the plot's area in m², as "Ht 2025" and "plot area", or "Altura" and "Área da parcela".

2. In **Queue**, pick an explanation to see what it would change. Then accept it (A), order a remeasurement (R) or keep the value (K). N and P move through the queue, and U undoes.
3. Download **Records**, **Growth** by tree and per hectare, and the **Field list**, which also prints. When the crew is back, type what they found into the field list. **Verdicts** lets you take a decision back.

## The rules, and what's proved

The rules are in site/src/rules. What's proved holds for every paste and verdict, while what's only tested has been tried on examples. These gaps apply to every rule below:

- **Understanding the paste is only tested.** That covers splitting it into lines and cells, what a heading, a unit, a word or a number means, where each tree stands along its row, and accepting a good paste. If a heading is misunderstood, the proofs just carry the wrong column through to the results.
- **Nothing proves that a repair is the right one,** or that the right one is offered. Finding odd trees, the ranking, which button is highlighted and the arithmetic of each correction are only tested.
- **The page itself is only tested.** That covers its buttons, warnings and tables, how it spells numbers and dates, saving, and keeping tabs in step. Nor is it proved that it never crashes.

1. **A swap or a row shift never invents or loses a measurement.** It's proved that:
   - either leaves every visit with the very same measurements;
   - a repair moves or marks just the values that it names, and changes no other tree or visit;
   - a shift that's offered includes the odd tree, and stays in its row;
   - the cleaned values are the pasted ones with each verdict applied once, in order.

   A verdict would be skipped if it named a tree or visit that its plot lacks. That the page offers no such repair is only tested.
2. **Each tree has at most one measurement per visit.** It's proved that:
   - a plot lists each row and number once, with its own tag, and each date falls in just one visit;
   - a second value for a tree is held apart, and doesn't overwrite the first;
   - that tree is in the queue until you settle the value, unless it's waiting or you've kept both;
   - the records and their download never have two lines for one tree and visit.

   That the page won't let you keep both, and that the earlier line counts as the first, are only tested.
3. **Original values are always kept.** It's proved that:
   - once a paste is accepted, every size in the columns that are used is kept as written, for its line's plot, tree and date, and none is made up. A girth with its diameter beside it is kept with that diameter;
   - lines go to the same plot only if they have the same stand and plot;
   - whatever the verdicts, each measurement is held exactly once and unchanged, with any correction beside it;
   - the records and their download give every original and its cleaned value, under its own tree and visit;
   - a record that isn't marked as changed is just as it was written.

   That no cell is read twice, and the notes that say what changed are only tested.
4. **Trees awaiting remeasurement are left out of growth estimates, and counted separately.** It's proved that:
   - a tree waits from when you order its remeasurement until you save the crew's figure, and no other tree waits;
   - growth, both as written and as revised, counts the waiting trees and uses none of them. It uses every other tree that has both diameters;
   - the growth download gives both rates, the trees used and the trees waiting, for each interval of each plot;
   - the field list and its download have exactly the waiting trees, and the records mark just those as waiting.

   Working out the means and errors, and telling dead trees from unpaired ones, are only tested.
5. **The order of the columns never decides which is the plot, the tree, the date or the diameter.** It's proved that each is read from the column whose heading ranks best, in any order of the columns, and that a tie refuses the paste. How headings are ranked is only tested. Order does matter where one visit has two columns: both are read, and the one on the left is the first value.
6. **A value from a girth column is never repaired as "Girth entered as diameter".** This is proved, whatever the verdicts. Leaving that explanation off the list is only tested.
7. **Undoing reversed digits or a misplaced decimal gives the same diameter as pasting the right number would have.** This is only tested.
8. **A saved verdict never falls on a measurement that you didn't judge.** It's proved that you can take a verdict back just when no later one is about the same trees. It's also proved that, after a new paste or when older work is reopened:
   - a plot keeps all of its verdicts in order, or none of them;
   - it keeps them only if it has all of its old trees and dates, with the same diameters and dead marks, both as written and as cleaned. That's checked on every paste. Heights aren't compared;
   - each kept repair, order and crew's figure is for the same trees and dates, and the same trees wait;
   - no kept verdict changes a new tree or a new visit, and no new tree waits;
   - a plot keeps them if it's unchanged, and on the same lines of the sheet;
   - older work keeps every verdict that had an effect, unless it's now read differently or refused.

   These are only tested:
   - that a plot which has only gained trees or visits keeps its verdicts, and that undoing them then does what it did before;
   - that a value which you kept as it is stays out of the queue after a new paste;
   - that older work is checked against what the older page showed, and which of its repairs are listed as changed.
9. **The crew's figure changes only its own tree, at the visit that it was ordered for.** It's proved that:
   - a new order is for its plot's latest visit;
   - the figure goes to that tree and visit, and changes no other measurement;
   - the field list and its download give that visit's date;
   - a waiting order from an earlier version gets its plot's latest visit in the saved text.

   Which visit an earlier version's order gets if the crew has already answered it is only tested.
10. **No verdict changes, invents or loses a pasted height, or parts it from its pasted diameter.** It's proved that:
    - each measurement gets the height that its line gives for that visit, unless it's the line's second value there;
    - whatever the verdicts, each measurement is held exactly once with that height, as written;
    - the records and their download give the heights that were pasted for each tree;
    - they show a height as measured just when it's usable and came with the tree's present diameter. That leaves out a tree that's dead or waiting, and a diameter that was set aside or remeasured.

    That every number from 1.3 to 70 is usable is only tested.
11. **Opening + grown + new − died − missing = closing, with no tree in two of those four.** This is proved for volumes that are whole numbers. The page does the same sums with fractions, and that those balance, apart from rounding, is only tested. So are which of the four a tree goes in, and that each figure is under its own heading.
12. **A waiting tree affects no volume or estimated height.** It's proved that:
    - whatever diameters and heights the waiting trees have, the other trees' heights and every figure per hectare come out the same, as written and as revised;
    - a waiting tree counts as a blank in those, and has only its height as pasted in the records and their download.
13. **No paste costs a verdict without a warning first.** The warning is only tested. It shows when fewer verdicts would be kept than you have, and it's proved that none is lost otherwise. It's also proved that the list of new trees has just those that a plot gains while keeping verdicts, in the records' order. Naming the first ten is only tested.
14. **Adding trees to one plot changes no other plot's verdicts or figures.** This is proved of a plot's verdicts, so long as its lines stay where they were in the sheet. That it holds when they move down, and that the plot's figures stay the same, are only tested.
15. **If a listed girth repair would change the tree that you're judging, you can repair that tree alone.** It's proved that the same repair is listed for that tree alone. These are only tested: that it's listed for the tree's row, that multiplying comes with dividing and isn't highlighted, their order, and naming the trees that aren't in the queue.
16. **Every heading is shown as read or as unused before you accept a paste, and truly so.** It's proved that:
    - the columns that are listed as read are just those that were chosen, each as what it was chosen for;
    - the plot, row, tree, date, status, sizes and heights come from those columns;
    - every other heading is named as unused.

    That the position and the area come from their listed columns, and that no heading is in both lists, are only tested.
17. **Repairs that you've already accepted give the same diameters, wherever your text is read as before.** Rule 8 proves that they're kept. That their arithmetic is the same is only tested, and the first edition's repairs of girths are an exception, given below.

It's also proved that no estimated height exceeds its visit's tallest usable one, and that an area is used only if it's from 20 to 10000 and all the cells that were found for its plot agree. Finding those cells is only tested.

Everything else is only tested, including the estimates of height, the arithmetic of volumes and of figures per hectare, the form factor, and that heights and areas cost no verdicts and change no queue or ranking. Three tests compare the four downloads with a plain model, on generated pastes and verdicts.

The ranking was tried on simulated plots of 40 trees and four visits, each with one planted mistake in a tree or a few neighbors. Where anything is flagged, the first explanation restores the truth for at least 90% of swaps, 70% of shifts and 95% of girths and decimals. Those figures don't cover plots with only two visits, or a whole row or plot of girths. A swap between trees of about the same size isn't noticed.

## Other things you'll notice

**Pasting**
- Headings can be in English or Portuguese. A column headed girth or CAP is converted to diameters, and a stand (talhão) becomes part of the plot's name. If that would give two plots the same name, the paste is refused. Names are compared as written, so "01" and "1" are different plots.
- A heading is known by these whole words, in any case and with or without accents. If it has two, the later in this list counts:
  - stand or talhão;
  - plot, parcela or parc;
  - row, linha or fila;
  - position, pos, posição or cova;
  - tree, tag, árvore, arv or placa;
  - date, year, data or ano;
  - status or situação;
  - for a diameter, DBH, DAP, diameter or diâmetro;
  - for a girth, girth, GBH, CBH, CAP or circunferência.
- No list of words is complete, so before you accept a paste, each heading is shown either with what it's read as, or as unused. A misread heading is yours to notice there.
- The order of the columns never decides which is read. These rules do, in this order:
  1. A heading with the word copa, crown, classe or class is never used, and one with idade or age is used only for sizes or heights. One that gives heights, or has any of the words planted, área, area, altura, height, anterior or previous, is never used for anything but heights or the area. Nor is one with plantio or planting, unless it's for the row, as "Linha de plantio" is.
  2. Of a date (date, data) and a year (year, ano), the date is used.
  3. Of several headings for the same thing, one that is only the known word, with or without a unit (mm, cm or m), is used before those with further words.
  4. If two columns still stand for the same thing, the paste is refused. The message names both, so that you can rename or remove one.
- Sizes are in centimeters. If a column that would be read is headed in another unit of length, the paste is refused, and nothing is converted. These units are known, for sizes, heights and areas alike:
  - mm, cm and dm, and their plurals in full, as millimeters, millimetres or milímetros;
  - m, meter, metre, metro and their plurals, and km;
  - inch, inches, pol, polegadas, ft, foot, feet, pés, yd and yards;
  - in, where it ends the heading or comes before a period, a comma or a closing bracket. So "DBH in 2024" is read.
- The tape's height isn't the unit of the sizes. That's 1.3, 1.30 or 1.37 m, 4.5 ft, or any length from 1 to 2 m after "at" or "a". So "DBH at 4.5 ft (cm)" is read, and so is "DBH at 4.5 ft", as centimeters.
- If a column would be read as a girth, and its heading also has a word for diameter, as "DBH from girth" does, the paste is refused. The message names the heading.
- A CAP beside a DAP counts only where the DAP is blank. Otherwise repairs work on the DAP, and the original in the records and their download gives both as written: "14,96 (CAP 47)".
- A DAP of 0 beside a CAP above 0, even one such as "47 cm", refuses the paste, unless that line's status is used and says dead. Beside a blank CAP it's a dead tree, even if a formula gave it, and a DAP of 10 beside a CAP of "morta" is a living one. Neither gets a warning.
- A CAP isn't a DAP's rival. Nor are columns headed by a visit's date rivals: two for one visit bring their trees to the queue as written twice. Beside such columns, those for a date, a status or an undated diameter aren't used, however many there are.
- A tree is known by its row and number, so a mistyped row splits it in two, and neither may be queued. Without a position column, a row's trees are taken to stand in the order of their numbers, and a spot that's blank at every visit isn't counted.
- A date is 2025-03-17 or 17/03/2025, and a year alone means 1 July. So does a heading such as "DAP nov 2025", and you're warned of that. A visit takes in the 30 days after its first date. The day always comes before the month, so 3/10/2024 is in October, with no warning.
- A mistyped date can make a visit of its own. You're warned of a visit that has values for fewer than a quarter as many trees as its plot's fullest, before you accept the paste and beside that plot's growth. Values count as they were pasted, including marks for dead trees. The visit is still read, and a mistyped date that trips no warning is yours to notice.
- A dead tree is dead, standing dead, x, morta, morto, morta em pé, morto em pé, m, falha or f, in any case and with or without accents, or a size of 0. If a status column says so, any size beside it is kept as part of the original.
- No other status is taken as dead, since a tree with "ponta morta" is alive. Before you accept a paste whose status column is used, each other status that isn't blank is listed as it was written, with its number of lines. An unknown word for dead is yours to notice there.
- A line that can't be read stops the whole paste, and so do ditto marks (") that would run two trees' lines together. Columns that aren't used are named, and aren't in the downloads.
- A new paste replaces the old one. A plot keeps its verdicts if it still has all of its old trees and dates, and those trees have the same values at those visits, both as written and as repaired. It may gain any number of trees, in any row, and visits at any date. A tree's tag or position may change. Otherwise the plot loses all of its verdicts, and you're warned first. The warning doesn't name the plot, and a paste can't be undone.
- So a new line that's dated a little before its visit costs the plot its verdicts, since it moves the visit's date. So does copying the crew's figure into your own sheet.
- Before you accept a paste, the trees that each plot gains while keeping verdicts are named: the first ten in the records' order, with a count of the rest. A mistyped number is yours to notice there.
- A kept verdict is about just the trees and visits that it was about before. So a slipped row, a repair of a row or a plot, and a swap over several visits all pass over what has been added since, though they keep their titles. A new tree counts like any other, so it can also change what's usual in its plot, and so which old trees look odd. If its value is a girth too, it keeps that, and comes to the queue only if it looks odd, which a small one may not.
- If work that an earlier version saved is now read differently or refused, the page says so until your next verdict or paste. Your text is still there to mend, and a plot keeps its verdicts only if it would after a new paste. If the first edition of the page saved text that's now refused, none do, unless it's only for rival heights or areas.
- A repair to a girth that the first edition saved is kept, but it's worked out by today's rules, so it may give another diameter or do nothing. The page lists such verdicts when it opens, for you to check.

**Heights and areas**
- A heading with altura, height or Ht gives heights in meters, unless it has another unit, a word for the crown or a class, or dominante, dominant, comercial, commercial, anterior or previous. Where each visit has a column, it needs the very date of a column of sizes, so "Ht 2025" goes with "DAP 2025" or "CAP 2025", but not with "DAP 17/03/2025".
- A heading that would give heights isn't used at all if it also has a word for diameter or girth, or plantio or planting, as "Altura do DAP" does. Nor is one that would give the area, if it has basal. They're named as unused, and that costs no verdicts.
- Where a line has two diameters for one visit, its height stays with the first. If you keep the second, the tree gets an estimate.
- A height that's blank, "-", "NA" or 0 is unmeasured. Anything else but a number from 1.3 to 70 is kept, but not used. A height with neither a size nor a dead mark beside it isn't read. Both kinds are listed by line before you accept the paste.
- **A plausible but wrong height is yours to notice.** No height brings a tree to the queue or changes the ranking, and a wrong one also moves its visit's estimates.
- If you paste the records' download back in, its estimated heights are read as measured ones.
- A height goes wherever its diameter goes. It isn't used if that diameter is set aside or remeasured, or the tree is dead. Correcting a diameter's number leaves its height alone.
- A heading with both área or area and parcela or plot, and no unit but square meters, gives the plot's area, unless it has a word for the crown, a class or age. Square meters are m², m2, sqm, or meters with square, sq or quadrados. The other units that are known here and for heights are the lengths above, m³, %, sqft, ha, hectare, ac, acre, alqueire, and the plurals of those in full. One line is enough, even one with no measurement, and a blank, "-" or "NA" gives nothing. If a plot's lines disagree, or give anything but a number from 20 to 10000, it has no area, and those lines are named before you accept the paste and in **Growth**.
- Rival headings for the area, or for one visit's heights, are settled by rules 3 and 4 above. A visit's date, and the "da" of "Área da parcela", aren't further words.
- Adding or correcting heights or areas costs no verdicts. Older work with rival headings for them is refused until you mend it, and then has its verdicts. But the first edition of the page could take "plot area" for the plot's name, and such work is read differently, as it has been since.

**Volume**
- A living tree without a usable height gets an estimate from ln(height) = a + b/diameter, fitted by least squares to its plot's usable heights at that visit. That needs three different diameters, and no estimate exceeds the tallest of those heights. If one is needed and can't be made, that visit has no volume, though its trees with measured heights keep theirs.
- A living tree's volume is its cross-section times its height times the form factor. That's 0.45 until you set it in **Growth**, from 0.30 to 0.70. It's for every plot, is saved with your work, and outlasts a new paste.
- For each visit, **Growth** gives living trees, basal area and volume per hectare, from the cleaned records. For each interval it gives the opening and closing volumes, the net change per year as written and revised, and what lies between:
  - grown: the change in trees with a diameter at both visits;
  - new: trees with one only at the later visit;
  - died: trees with one at the earlier visit, and marked dead at the later;
  - missing: the other trees with one only at the earlier visit.
- Waiting trees are left out of all this, including the fit, so totals are low while any wait. They're counted beside the figures, and in the records they have just their height as pasted.
- The download per hectare has a line for each visit of each plot, with the interval that ends there. In the records' download, the heights and the volume come after the older columns. The records' table hides them until a paste has heights.
- Figures are rounded only for display, to two decimals, or four for a tree's volume, so the parts may seem to miss their total by a hundredth or two. The form factor is shown as you set it. A figure that can't be worked out is blank, and the page says why.

**The queue**
- A tree is odd if it lost more than 0.5 cm, grew over four standard deviations more than its plot and size suggest, came back from the dead or was written twice. One that was measured only once is odd if it's far from the plot's median size. No other tree's size is checked, so one that's wrong in the same way at every visit isn't queued.
- Usual growth comes from the plot's medians, or is 2 ± 1.5 cm a year where too few trees can be used. Those medians only serve to flag and rank, and they include waiting trees.
- The ranking's weights were set by judgment, and tried only on simulated plots. A fit compares the explanations that were tried with each other. It isn't the chance that one is true.
- Swaps are tried with the 24 nearest trees, for one visit or from that visit on. With only two visits, the first one's order is trusted.
- A shift stays within one planting row. The value that's pushed off one end, usually a blank or a dead tree's mark, fills the gap at the other, so that nothing is lost.
- Each end of a slipped row has to be within 12 trees of the odd one, or at the row's end. So a long slip in the middle of a row isn't offered.
- A line that's pasted twice counts as two values, and the first explanation may give the copy to a tree that wasn't measured.
- Reversed digits and a misplaced decimal are put right in the number as the crew wrote it, which is then read as if it had been pasted. So 64 under CAP becomes 46, a diameter of 14.64 cm.
- "Girth entered as diameter" rounds to the millimeter, so 50.3 becomes 16.0 cm, where a CAP of 50.3 is read as 16.01.
- A value from a girth column is never repaired as "Girth entered as diameter", even after it has been moved, and that repair of a row or a plot passes over it. "Diameter entered as girth" takes it just as it was written.
- **A whole visit of girths is yours to judge,** since the numbers can't always say which year is wrong. Wherever multiplying a row or a plot by π is listed, so is dividing those trees at the oddity's other visit, unless that would change nothing. **Accept** is then never highlighted for multiplying. Dividing comes ahead of it, whatever their fits, if it leaves no more trees odd, by the counts that the two explanations give.
- Wherever a plot's girth repair is listed, so is that repair for the tree's row, and wherever a row's is, so is that for the tree alone. One that would change nothing is left out.
- Once you pick a repair of a row or a plot, it names the trees that it would change which aren't in the queue, including any that wait: the first ten, with a count of the rest. That doesn't change which button is highlighted. A slipped row names only its two ends.
- Where a tree has only two diameters, and the first is from half to one and a half times its visit's median, both included, **Accept** is never highlighted for a girth, decimal or digits repair of that first value alone. **Order remeasurement** is, and you can still accept the repair. The median is of all that visit's diameters as they now stand, however few.
- Keeping a value answers that one oddity, so the tree may come up again for another. A tree that was written twice can't be kept as it is.
- A remeasured tree returns to the queue if it still looks odd. What the crew found is never moved or repaired, and a girth repair of its row or plot passes over it. So no swap or shift is offered that would move it, and if the crew checks one of two swapped trees, the other has to be remeasured or set aside too, unless you take the figure back.
- A verdict can be taken back, unless a later one is about the same trees.
- Tabs share your work. If one has missed another's change, as a sleeping tab can, its next verdict, undo or paste isn't carried out. It catches up, and asks you to try again. A paste dialog that was open during another tab's paste still has the old text, and accepting that replaces the newer visits.

**The results**
- Plot growth is the mean yearly gain in diameter and basal area of the trees that were alive at both visits. The figures per hectare stand beside that, and count every living tree. A tree has one stem.
- The crew's figure stands in for the plot's visit that was latest when you gave the order, whatever is pasted afterwards, so a crew that goes back months later will overstate growth. The field list and its download give that visit's date.
- A waiting order from an earlier version takes the latest visit in the text that was saved with it. A figure that was already saved stays where it is, and goes back there if you take it back and type it again.
- A waiting tree is left out of every interval. A tree that's still in the queue is included, and the page warns of that.
- A figure that's typed into the field list counts once you press **Save**. Until then it outlasts a look at another section, or a paste that keeps its order, but not a reload.
- Downloads use semicolons and decimal commas if the paste had decimal commas. One with only whole numbers gets commas and decimal points, even if it had semicolons.

## Stet's parts

The page uses the starter's look, data_table, tabs, dialog, toasts, shortcuts, uploads and icons. These might have fitted, and were left:

- undo, since the saved list of verdicts is already the history;
- zoomable, since the map is cropped around the tree in question;
- panes, since the columns follow the window's width, and stack on a phone;
- diff_view, since it compares text, and here single numbers change;
- menus, combobox and tooltips, since one plain select picks the plot, and the buttons have labels.
