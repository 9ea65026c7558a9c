import time { Date }
import ./inventory { plots_in }
import ./oddity { Oddity }
import ./paste
import ./plot { Plot, Tree, Visit }
import ./reading { Measurement, Reading }
import ./review { Decision, Review, Verdict }
import ./sheet { Sheet }

// Builds a plot that's visited yearly from 2021. Each text has one visit's values in the order of
// the trees, with x for a dead tree and _ for a blank. The tags count from 1.
pub fn plot_of(visits: [Str], row_size: Size = 100) -> Plot {
  tree_count = visits[0].split(' ').list().size
  trees = List.filled_by(tree_count, i => Tree {
    tag: "{i + 1}",
    row: i / row_size + 1,
    number: i + 1,
    position: i % row_size + 1,
  })

  var plot = Plot { name: "A", trees, visits: [] }
  for visit, values in visits {
    var sheet = Sheet(tree_count)
    for tree, text in values.split(' ').list() {
      if text != "_" { sheet.write(measured(tree, text)) }
    }

    date = Date.of(2021 + visit, 7, 1) else panic("that's a date")
    plot.visits.push(Visit { date, label: "{date.year}", sheet })
  }

  plot
}

// A short paste is easier to read on one line, where a slash between spaces stands for a break.
pub fn with_breaks(text: Str) -> Text { text.replace(" / ", "\n") }

pub fn pasted(text: Str) -> Plot { plots_in(paste.read(with_breaks(text)))[0] }

// Each decision comes after the tree that it's about.
pub fn decided(plot: Plot, decisions: [(Size, Decision)]) -> Review {
  Review(plot, decisions.map(((tree, decision)) => Verdict {
    plot: plot.name,
    oddity: Oddity { tree, visit: 0, reading: none, sign: :out_of_scale },
    decision,
  }))
}

pub fn measured(tree: Size, text: Str) -> Measurement {
  Measurement {
    tree,
    line: tree + 2,
    text,
    is_girth: false,
    reading: Reading.from_cm(text.to_float() else 0.0) else :dead,
  }
}

// The reverse of `plot_of`.
pub fn values(plot: Plot) -> List<Text> {
  List.filled_by(plot.visits.size, visit => {
    labels = plot.all_trees().map(tree => plot.reading(tree, visit)?.label() else "_")
    labels.join(" ").replace("dead", "x").replace(".0", "")
  })
}
