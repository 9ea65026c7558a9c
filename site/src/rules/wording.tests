import ./explain { explain }
import ./helpers { pasted }
import ./inventory { plots_of }
import ./paste
import ./review { Review, Verdict }
import ./sample

test "the first explanations find every mistake that was planted in the sample" {
  var story = List<Text>()
  for written in plots_of(paste.read(sample.text)) {
    var verdicts = List<Verdict>()
    loop {
      review = Review(written, verdicts)
      oddity = review.queue().first() else break
      (plot, repair) = (review.cleaned, explain(review, oddity)[0].trial.repair)
      story.push("{headline(plot, oddity)}: {evidence(plot, oddity)}.")
      story.push("  {repair_title(plot, repair)}. {repair_effect(plot, repair)}")
      verdicts.push(Verdict { plot: plot.name, oddity, decision: :repair(repair) })
    }
  }

  expect story.join("\n") == """
    Tree 20 shrank by 5.2 cm: 17.5 cm in 2024, then 12.3 cm in 2025.
      Tags 20 and 21 swapped. In 2025, the two trees exchange values.
    Tree 30 grew 3.9-fold: 13.5 cm in 2023, then 52.8 cm in 2024.
      Girth entered as diameter. In 2024, 52.8 divided by π is 16.8 cm.
    Tree 42 grew 10.8-fold: 18.8 cm in 2025, then 203.0 cm in 2026.
      Misplaced decimal. In 2026, 203.0 divided by 10 is 20.3 cm.
    Tree 18 returned from the dead: Dead in 2024, then 11.8 cm in 2025.
      Row 3 slipped, trees 18 to 24. In 2025, each value moves one tree on, and the last goes to tree 18.
    Tree 35 shrank by 3.7 cm: 15.8 cm in 2024, then 12.1 cm in 2025.
      Tags 35 and 43 swapped. In 2025 to 2026, the two trees exchange values.
    Tree 46 grew 4.7-fold: 17.4 cm in 2025, then 81.7 cm in 2026.
      Two digits reversed. In 2026, 81.7 with its tens and units exchanged is 18.7 cm.
    Tree 12 shrank by 2.6 cm: 12.6 cm in 2025, then 10.0 cm in 2026.
      A stray mistake. In 2026, “10.0 cm” is set aside, leaving a blank.
    Tree 22 returned from the dead: Dead in 2024, then 23.3 cm in 2025.
      A stray mistake. In 2024, “dead” is set aside, leaving a blank.
    Tree 28 doubled: 13.8 cm in 2025, then 28.3 cm in 2026.
      A stray mistake. In 2026, “28.3 cm” is set aside, leaving a blank.
    Tree 37 was written down twice: Both 13.1 cm and 15.2 cm in 2023.
      The second value belongs to tree 38. In 2023, 13.1 cm stays, and 15.2 cm fills the blank.
    Tree 41 grew 3.5-fold: 16.5 cm in 2025, then 57.2 cm in 2026.
      Girth entered as diameter, all of row 6. In 2026, each value is divided by π.
    """
}

test "an effect says just what will be done to the numbers" {
  plot = pasted("tree,year,cap,dap\n1,2024,,1.525\n2,2024,47,")
  expect repair_effect(plot, Repair.at(0, :undo(0, 0, :one_tenth)))
    == "In 2024, 1.525 multiplied by 10 is 15.25 cm."
  expect repair_effect(plot, Repair.at(0, :undo(0, 1, :girth_as_diameter)))
    == "In 2024, each value that isn’t from a girth column is divided by π."
}
