// The reasons to refuse a paste even though each of its lines can be read.
part of paste

// Only the first that applies is given.
fn Layout.refusal(self, header: Line, lines: [Line]) -> Problem? {
  claim if succeeds and result is none and @is_by_heading() { keeps_plots_apart(@titles, lines) }

  @unit_problem(header)
    else @girth_problem(header)
    else @rival_problem(header)
    else run_on_problem(lines)
    else @name_problem(lines)
}

fn Layout.unit_problem(self, header: Line) -> Problem? {
  titles = @value_titles().filter(title => not units.allows_centimeters(title))
  if titles.is_empty() { return none }
  header.problem(
    "Sizes have to be in centimeters. Convert the values and change the heading of {quoted(titles)}."
  )
}

fn Layout.girth_problem(self, header: Line) -> Problem? {
  girths = @values.filter(column => column.is_girth).map(column => @titles[column.index])
  titles = girths.filter(title => mentions(title, :diameter))
  if titles.is_empty() { return none }
  header.problem(
    "{quoted(titles)} could hold diameters or girths. Keep the word for just one of them."
  )
}

// A tie leaves the layout without that column, so only those that it lacks are looked into.
fn Layout.rival_problem(self, header: Line) -> Problem? {
  if @edition.had(:accepts_rival_heights) { return none }
  for column in @values {
    if @heights.has(column.date) { continue }
    best = best_for(@titles, :height, visit: column.date, edition: @edition)
    if best.size > 1 { return header.problem(tie_message(best, "height")) }
  }

  if @area is not none { return none }
  areas = best_for(@titles, :area, edition: @edition)
  if areas.size > 1 { header.problem(tie_message(areas, "plot’s area")) } else { none }
}

fn run_on_problem(lines: [Line]) -> Problem? {
  (try lines.first_where(line => line.is_run_on)).problem(
    "A quotation mark here takes in the next line too. Remove it, and any other ditto marks."
  )
}

// Stand 1-2 with plot 3 has the same name as stand 1 with plot 2-3.
fn Layout.name_problem(self, lines: [Line]) -> Problem? {
  claim if succeeds and result is none and @is_by_heading() { keeps_plots_apart(@titles, lines) }

  var parts_by_name = Map<Text, (Text, Text)>()
  for done, line in lines {
    invariant if @is_by_heading() {
      every earlier in lines[..done] {
        parts_by_name.get(earlier.plot_name(@titles))
          == (@cell(earlier, :stand), @cell(earlier, :plot))
      }
    }

    name = @plot(line)
    parts = (@cell(line, :stand), @cell(line, :plot))
    if parts_by_name.get(name) is some(other) and other != parts {
      stands = quoted([other.0, parts.0])
      return line.problem(
        "Stands {stands} would each have a plot named “{name}”. Rename one of them."
      )
    }

    parts_by_name[name] = parts
  }

  none
}

fn tie_message(titles: [Text], thing: Str) -> Text {
  (how_many, which) = if titles.size == 2 { ("both", "one") } else { ("all", "all but one") }
  "{quoted(titles)} could {how_many} be the {thing}. Rename or remove {which}."
}

fn quoted(titles: [Text]) -> Text { titles.map(title => "“{title}”").join(" and ") }
