# Reviews

## 8 January 2027, of commit 92d94d7

I read the rules, their claims and the views, and tried the page in Chromium and in the simulated browser. A slash with spaces around it ends a line of a paste.

I tried headings that resemble the known ones, other units, whole visits of girths, keys behind the dialog, double clicks, undoing, full storage, reloads, printing, the records' download pasted back in, and 48,000 measurements in 200 plots, which took seconds. I also ran 30 random sessions of repairs, orders and undos, each followed by a paste with three more trees. Their downloads agreed with a separate calculation of growth and volume. No verdict or original was lost, and no proved rule failed.

### Bugs, worst first

**1. When a whole visit is girths, the page can urge the opposite repair, and not offer the right one.**

- Input: `row,tree,2024,2025`, with trees 1 to 40 in rows of ten. Tree n has 14 + n/10 in 2024. It grows 0.8 cm, but 2025 has its girth, to one decimal: `1,1,14.1,46.8 / 1,2,14.2,47.1 / …`.
- Right answer: "Girth entered as diameter, whole plot" for 2025 can be accepted, and growth is then 0.80 cm a year. SPEC.md names this very mistake. If the numbers can't tell which year is wrong, she has to be able to choose.
- What it did: it put "Diameter entered as girth, whole plot" first, at ">99%", and highlighted **Accept**. That multiplies the good year by π. "Girth entered as diameter" wasn't listed for any of the 40 trees. After **Accept** the queue was clear, the trees were 44 to 57 cm in 2024, and growth was 2.51 cm a year.
- The same was urged with scattered sizes, at 0.5 and 0.8 cm a year, whichever of the two visits had the girths. From 1.0 cm a year the right repair came first, as it did with two good visits before the girths.
- It also happens at 2 cm a year, if a crew goes on writing girths. Give those trees 14 + n/10 in 2023, and the girths of 2 and 4 cm more in 2024 and 2025. The page urged multiplying 2023 by π, at ">99%", and never listed the right repair. The queue was then clear, with growth of 6.28 and 6.29 for a true 2.00.

**2. A column about the crown, or a size class, is read as the trunk's diameter, without a word.**

- Input: `Árvore;Ano;CAP;Diâmetro da copa / 1;2024;47;3,1 / 1;2025;53;3,3`. The last column is the crown's diameter, in meters.
- Right answer: the tree has 14.96 and 16.87 cm, from its CAP, and grows 1.91 cm a year. The crown's column is named as unused, or else the paste is refused.
- What it did: the tree had 3.1 and 3.3 cm, and grew 0.20 cm a year. In a plot of three such trees, the dialog gave no warning, the queue was clear, and the volumes came from the crowns' numbers too.
- `Classe de DAP` beside `CAP` does the same, so classes 3 and 4 became 3.0 and 4.0 cm.
- Likewise `tree,crown position,2024,2025 / 1,3,10,12 / 2,1,11,13 / 3,2,12,140` stood the trees in the order 2, 3, 1, with no warning. The field list sent the crew to position 2 for tree 3.
- And `Árvore;Ano;DAP;H (m);Altura da copa / 1;2024;15;22;6` gave the tree a measured height of 6 m. There the dialog did name "H (m)" as unused.

**3. Some headings in inches are read as centimeters.**

- Input: `tree,DBH (in.) 2024,DBH (in.) 2025 / 1,4.0,4.8`, or `Árvore;Ano;DAP (pol) / 1;2024;4,0`.
- Right answer: the paste is refused. README.md says so of any column that's headed in inches, and that sizes are in centimeters.
- What it did: it accepted both with no warning, and the 4-inch tree had 4.0 cm. `CAP (dm)` was read as centimeters too.

### For the owner to decide

These follow README.md, or aren't ruled out by it, but could hurt a user. I saw each happen.

- **A line that was left out can still cost a plot its verdicts.** Paste `tree,date,DBH / 1,18/03/2024,10 / 2,18/03/2024,16 / 1,18/03/2025,12 / 2,18/03/2025,180`, give a verdict, and add `3,17/03/2025,13`. Every old line is unchanged, but the page warns that the verdict will be lost. Should the visit count as the same?
- **A small tree that's added after a girth repair keeps its girth, and isn't queued.** Accept the row's girth repair of `tree,2024,2025 / 1,10,37.7 / 2,11,40.8 / 4,12,44 / 5,13,47.1`, and add `3,,31.4`. The dialog names new trees, but the queue stays clear, since 31.4 is under 2.5 times the median. So a 10 cm tree counts as 31.4 cm, under a verdict that says "all of row 1". Should such a tree always come to the queue?
- **The warning that verdicts will be lost doesn't name the plot.** With 30 plots and one changed cell, she has no way to tell where to look before she accepts, and a paste can't be undone.
- **Copying the crew's figure into her own sheet costs the plot its verdicts,** after that warning, even though it's the very figure that she saved.
- **Pasting the records' download back in turns estimated heights into measured ones.** `height_m` is read, and `height_estimated` is only named as unused.
- **A plausible but wrong height passes unseen.** With heights of 15, 21 and 1.7 m (for 17) on trees of 10, 16 and 12 cm, a 13 cm tree was estimated at 8.69 m, and the queue was clear.
- **Plots "01" and "1" are different plots.** If a spreadsheet drops the zero in one year, that year is compared with no other, and a tree that went from 10 to 5 cm isn't queued. Only the count of plots shows it.
- **A DAP of 0 beside a blank CAP is a dead tree,** though that's what a formula gives for a tree that wasn't measured. And a DAP of 10 beside a CAP of "morta" is a living one. Neither gets a warning.

## 8 January 2027, second review, of commit e0cc78b

I looked where the review above didn't, using the built page in Chromium. These held:

- **Older work.** I built four earlier versions of the page, gave verdicts in each, and opened the 24 saved sessions in today's. The records and growth were the same in 23. In the other, the page listed the repairs that had changed, as README.md says.
- **Two tabs** kept in step through verdicts, the crew's figures and undoing. An open dialog warned of verdicts that the other tab's work put at risk.
- **Odd plots.** I ran 40 random sessions on tiny plots with wild sizes and trees written up to three times, picking any explanation and taking verdicts back out of order. None crashed or lost an original, and undoing everything gave the first records again.
- **Files** with a byte order mark, in Latin-1 or with old Mac line ends were read. One in UTF-16 was refused.
- **Large plots.** No step took over three seconds with 5,000 trees in one plot, 2,000 in one row, 40 visits, or every line pasted twice.

### Bugs, worst first

**1. When most of a row or a plot is girths, the only girth repair on offer also divides the good values by π.**

- Input: `row,tree,2024,2025 / 1,1,10,37.7 / 1,2,11,40.8 / 1,3,12,44.0 / 1,4,13,47.1 / 1,5,14,16 / 2,6,10,12 / 2,7,11,13 / 2,8,12,14 / 2,9,13,15 / 2,10,14,16`. Every tree grew 2 cm, and the crew wrote girths for trees 1 to 4.
- Right answer: she can repair those four and leave tree 5 alone, for growth of 2.00. SPEC.md names this mistake, and the page does repair a single girth elsewhere.
- What it did: for each of the four, the only girth repair listed was "Girth entered as diameter, all of row 1", at ">99%". It did say that one tree would be left odd, and highlighted **Order remeasurement**. Accepting it turned tree 5's good 16 cm into 5.1, and nothing that was then listed gave the 16 back. The first explanation, at 99%, divided its good 14 cm too, which left a clear queue and growth of 1.86.
- It can also pass unseen. Make tree 5 a new one, as `1,5,,9`. The page then highlighted **Accept**, and said only "That clears 4 trees". The 9 cm tree became 2.9 cm, and the queue was clear.
- The same happened in 40-tree plots with three visits, with 6, 7 or 9 girths in a row of ten. With three rows of girths and one good row, all 30 trees were offered just "whole plot", and never their row or themselves.

**2. A column of the stand's age is read as the stand, so no tree is ever compared with itself.** This is like bug 2 above, but for another column.

- Input: `Parcela;Idade do talhão;Árvore;Ano;DAP / A;3;1;2024;14 / A;4;1;2025;7`. "stand age" does the same.
- Right answer: there's one plot, A, and its tree is in the queue for shrinking by 7 cm. The age is named as unused, or else the paste is refused.
- What it did: it made plots "3-A" and "4-A", with one visit each, and gave no warning. The queue said "Nothing in these visits looks implausible", and the growth download had only its headings.

### For the owner to decide

README.md allows these or doesn't speak of them, but they could hurt a user. I saw each happen.

- **A line that's pasted twice can give another tree a measurement.** With `tree,year,DBH / 1,2024,10 / 2,2024,12 / 3,2024,12 / 1,2025,12 / 2,2025,14 / 2,2025,14`, the first explanation is "The second value belongs to tree 3", at 48%. Dropping the copy gets 2%. **Accept** isn't highlighted, but A gives 14 cm to a tree that nobody measured. Should identical lines count as a copy first?
- **A mistyped row splits a tree in two, and neither is queued.** In `Linha;Árvore;Ano;DAP / 1;1;2024;10 / 1;2;2024;16 / 1;1;2025;12 / 2;2;2025;9`, tree 2 goes from 16 to 9 cm and the queue is clear. On a first paste only the count of trees shows it.
- **A tree that's wrong at every visit isn't queued.** One of 140 and 141 cm, among five of 10 to 15, left the queue clear. Size is only checked for a tree that was measured once.
- **A long slip in the middle of a row isn't offered.** In a row of 40, which is what a plot with no row column is, I slipped trees 5 to 35. No odd tree listed that shift. The first explanation was "trees 6 to 40", which moves five good values. Each end has to be within 12 trees of the odd one, or at the row's end, and README.md doesn't say so.
- **A planting spot that's blank at every visit isn't counted.** With `row,tree,2024,2025 / 1,1,10,12 / 1,2,-,- / 1,3,12,140 / 1,4,11,13`, the field list sends the crew to position 2 for tree 3.
- **Dates with the month first are misread when no day is over 12.** `3/10/2024` and `3/4/2025` became October and April, which doubled the growth. The dialog doesn't show the dates that it read.
- **The dialog can offer out-of-date visits.** Open it in one tab, paste a new visit in another, and then press Escape and **Paste visits** in the first. It shows the old text, and accepting that drops the new visit. With no verdicts at stake, there's no warning.
- **A sheet with semicolons and only whole numbers downloads with commas and decimal points.** `Árvore;Ano;CAP / 1;2024;47` gave `14.96` between commas, which isn't how that spreadsheet writes its files.
