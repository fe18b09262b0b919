// Words the survey for the expedition's leader.
import printf
import unicode
import ./drives { places_of }
import ./records { Record }
import ./specimens { Entry, Specimen }
import ./survey { Survey }
import ./uncounted { Reason }

pub fn describe(survey: Survey, specimens: [Specimen], lists_all: Bool) -> Text {
  sections: List<Text> = [
    verdict(survey),
    drives_section(survey),
    losses_section(survey, specimens),
    specimens_section(survey, specimens),
    records_section(survey, specimens, lists_all),
    uncounted_section(survey),
  ]

  sections.filter(text => not text.is_empty()).join("\n")
}

fn verdict(survey: Survey) -> Text {
  at_risk = survey.at_risk().size
  total = survey.records.size.with_noun("record")
  var text = if survey.records.is_empty() {
    "No records were found.\n"
  } else if at_risk == 0 {
    "Safe: all of {total} would survive the loss of any one truck or tent.\n"
  } else {
    "At risk: {at_risk.with_commas()} of {total} could be lost with one truck or tent.\n"
  }

  unreadable = survey.unreadable_count()
  if unreadable > 0 {
    items = unreadable.with_noun("file or folder", "files or folders")
    text.add("Incomplete: {items} couldn't be read, and may hold other records.\n")
  }

  text
}

fn drives_section(survey: Survey) -> Text {
  var rows: List<List<Text>> = [["folder", "travels in", "records", "only here"]]
  for at, drive in survey.drives {
    held = survey.records.count(record => record.is_on(at))
    alone = survey.records.count(record => record.is_on(at) and record.copies(survey.drives) == 1)
    rows.push([drive.folder, drive.place, held.with_commas(), alone.with_commas()])
  }

  section("Drives", rows, [:left, :left, :right, :right])
}

fn losses_section(survey: Survey, specimens: [Specimen]) -> Text {
  var rows: List<List<Text>> = [
    ["place", "records left", "records lost", "size lost", "specimens hit"],
  ]

  for place in places_of(survey.drives) {
    lost = survey.records.filter(record => not record.survives_loss_of(place, survey.drives))
    left = survey.records.size - lost.size
    hit = specimens.count(specimen => {
      specimen.name is not none
        and specimen.entries.any(entry => not entry.record.survives_loss_of(place, survey.drives))
    })

    rows.push([
      place,
      left.with_commas(),
      lost.size.with_commas(),
      total_size(lost),
      hit.with_commas(),
    ])
  }

  section("If one place is lost", rows, [:left, :right, :right, :right, :right])
}

fn specimens_section(survey: Survey, specimens: [Specimen]) -> Text {
  if specimens.is_empty() { return "" }
  var rows: List<List<Text>> = [
    ["specimen", "records", "1 (at risk)", "2", "3 or more", "not counted"],
  ]

  for specimen in specimens {
    places = specimen.entries.map(entry => entry.record.places(survey.drives).size)
    rows.push([
      title_of(specimen),
      places.size.with_commas(),
      places.count(count => count == 1).with_commas(),
      places.count(count => count == 2).with_commas(),
      places.count(count => count >= 3).with_commas(),
      specimen.uncounted.with_commas(),
    ])
  }

  title = "Each specimen's records, by their number of independent copies"
  section(title, rows, [:left, :right, :right, :right, :right, :right])
}

fn records_section(survey: Survey, specimens: [Specimen], lists_all: Bool) -> Text {
  var text = ""
  for specimen in specimens {
    rows = specimen.entries
      .filter(entry => lists_all or entry.record.is_at_risk(survey.drives))
      .map(entry => record_row(entry, survey))

    text.add(section(printf.replace_control_chars(title_of(specimen)), rows, [:left, :right]))
  }

  under(if lists_all { "All records" } else { "Records at risk" }, text)
}

fn record_row(entry: Entry, survey: Survey) -> List<Text> {
  Entry { record, file } = entry
  places = record.places(survey.drives).join(" and ")
  [
    survey.drives[file.drive].path_of(file.path),
    printf.format_size(record.contents.size, :decimal),
    record.copies(survey.drives).with_noun("copy", "copies"),
    if record.is_at_risk(survey.drives) { "only in {places}" } else { "in {places}" },
  ]
}

fn title_of(specimen: Specimen) -> Text { specimen.name else "(no specimen)" }

fn uncounted_section(survey: Survey) -> Text {
  rows = survey.uncounted.map(each => {
    row: List<Text> = [survey.drives[each.drive].path_of(each.path), explain(each.reason)]
    row
  })

  section("Not counted as copies", rows, [])
}

fn explain(reason: Reason) -> Text {
  match reason {
    :link(target) => "only a link to {target}"
    :hard_link(other_name) => "only a hard link to {other_name}"
    :other_disk => "on another disk that's mounted here"
    :housekeeping => "trash, or a folder of the system's"
    :unreadable(cause) => "unreadable: {cause}"
    :shortened(size, whole_size, name) =>
      "shortened: {size.with_commas()} of the {whole_size.with_commas()} bytes of {name}"
    :empty => "empty"
    :special => "not a regular file"
  }
}

fn total_size(records: [Record]) -> Text {
  printf.format_size(records.sum(record => record.contents.size), :decimal)
}

// The table replaces any control characters in its cells.
fn section(title: Str, rows: [List<Text>], alignments: [unicode.Align]) -> Text {
  under(title, unicode.format_table(rows, alignments))
}

// Indents the body below the title. With no body, there's no title either.
fn under(title: Str, body: Str) -> Text {
  if body.is_empty() { return "" }
  var text = "{title}\n"
  for line in body.lines() { text.add("  {line}\n") }
  text
}
