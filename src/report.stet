// Words the survey for the expedition's leader.
import printf
import unicode
import ./drives { places_of }
import ./records { Record }
import ./survey { Survey }
import ./uncounted { Reason }

pub fn describe(survey: Survey) -> Text {
  sections: List<Text> = [
    verdict(survey),
    drives_section(survey),
    losses_section(survey),
    uncounted_section(survey),
  ]

  sections.filter(text => not text.is_empty()).join("\n")
}

fn verdict(survey: Survey) -> Text {
  at_risk = survey.at_risk().size
  total = survey.records.size.with_noun("record")
  var text = if survey.records.is_empty() {
    "No records were found.\n"
  } else if at_risk == 0 {
    "Safe: all of {total} would survive the loss of any one truck or tent.\n"
  } else {
    "At risk: {at_risk.with_commas()} of {total} could be lost with one truck or tent.\n"
  }

  unreadable = survey.unreadable_count()
  if unreadable > 0 {
    items = unreadable.with_noun("file or folder", "files or folders")
    text.add("Incomplete: {items} couldn't be read, and may hold other records.\n")
  }

  text
}

fn drives_section(survey: Survey) -> Text {
  var rows: List<List<Text>> = [["folder", "travels in", "records", "only here"]]
  for at, drive in survey.drives {
    held = survey.records.count(record => record.is_on(at))
    alone = survey.records.count(record => record.is_on(at) and record.copies(survey.drives) == 1)
    rows.push([drive.folder, drive.place, held.with_commas(), alone.with_commas()])
  }

  section("Drives", rows, [:left, :left, :right, :right])
}

fn losses_section(survey: Survey) -> Text {
  var rows: List<List<Text>> = [["place", "records left", "records lost", "size lost"]]
  for place in places_of(survey.drives) {
    lost = survey.records.filter(record => not record.survives_loss_of(place, survey.drives))
    left = survey.records.size - lost.size
    rows.push([place, left.with_commas(), lost.size.with_commas(), total_size(lost)])
  }

  section("If one place is lost", rows, [:left, :right, :right, :right])
}

fn uncounted_section(survey: Survey) -> Text {
  rows = survey.uncounted.map(each => {
    row: List<Text> = [survey.drives[each.drive].path_of(each.path), explain(each.reason)]
    row
  })

  section("Not counted as copies", rows, [])
}

fn explain(reason: Reason) -> Text {
  match reason {
    :link(target) => "only a link to {target}"
    :hard_link(other_name) => "only a hard link to {other_name}"
    :other_disk => "on another disk that's mounted here"
    :housekeeping => "trash, or a folder of the system's"
    :unreadable(cause) => "unreadable: {cause}"
    :shortened(size, whole_size, name) =>
      "shortened: {size.with_commas()} of the {whole_size.with_commas()} bytes of {name}"
    :empty => "empty"
    :special => "not a regular file"
  }
}

fn total_size(records: [Record]) -> Text {
  printf.format_size(records.sum(record => record.contents.size), :decimal)
}

// A section with no rows is left out. The table replaces any control characters in its cells.
fn section(title: Str, rows: [List<Text>], alignments: [unicode.Align]) -> Text {
  if rows.is_empty() { return "" }
  var text = "{title}\n"
  for line in unicode.format_table(rows, alignments).lines() { text.add("  {line}\n") }
  text
}
