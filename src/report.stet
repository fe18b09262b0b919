// Words the survey for the expedition's leader.
import printf
import time
import ./batches { Batch }
import ./drives { Drive, places_of }
import ./ledger { Room }
import ./plan { Plan }
import ./records { Record }
import ./specimens { Entry, Specimen }
import ./survey { Survey }
import ./uncounted { Reason }
import ./wording { section, size_text, under }

// The first line says "Safe" exactly when the survey is, and otherwise counts the records at risk.
pub spec fn opens_with_verdict(report: [u8], survey: Survey) -> Bool {
  report.starts_with("Safe: ") == survey.is_safe()
    and report.starts_with("No records were found.\n") == survey.records.is_empty()
    and (survey.is_safe()
      or survey.records.is_empty()
      or report.starts_with("At risk: " + decimal_with_commas(survey.at_risk().size) + " of "))
}

pub fn describe(
  survey: Survey,
  specimens: [Specimen],
  plan: Plan,
  batches: [Batch],
  lists_all: Bool,
) -> Text {
  claim opens_with_verdict(result, survey)
  claim result.contains(under("Proposed copies", batch_tables(batches, survey.drives)))

  waiting = survey.waiting()
  sections: List<Text> = [
    verdict(survey) + away_lines(survey.drives) + plan_summary(plan, waiting.size),
    drives_section(survey, plan),
    losses_section(survey, specimens),
    specimens_section(survey, specimens),
    records_section(survey, specimens, lists_all),
    first_files_section("Gone since it was cataloged", survey.gone, survey.drives),
    uncounted_section(survey),
    under("Proposed copies", batch_tables(batches, survey.drives)),
    first_files_section("No room on any drive in another place", plan.no_room, survey.drives),
    first_files_section("Plug in to copy", waiting, survey.drives),
  ]

  sections.filter(text => not text.is_empty()).join("\n")
}

fn verdict(survey: Survey) -> Text {
  claim opens_with_verdict(result, survey)

  at_risk = survey.at_risk().size
  total = survey.records.size.with_noun("record")
  var text = if survey.records.is_empty() {
    "No records were found.\n"
  } else if survey.is_safe() {
    "Safe: {total} found, and none would be lost with any one truck or tent.\n"
  } else {
    "At risk: {at_risk.with_commas()} of {total} could be lost with one truck or tent.\n"
  }

  unreadable = survey.unreadable_count()
  if unreadable > 0 {
    items = unreadable.with_noun("file or folder", "files or folders")
    text.add("Incomplete: {items} couldn't be read, and may hold other records.\n")
  }

  strays = survey.stray_link_count()
  if strays > 0 {
    links_lead = strays.with_noun("link leads", "links lead")
    text.add("Unaccounted for: {links_lead} to nothing that was surveyed.\n")
  }

  empties = survey.empty_file_count()
  if empties > 0 {
    text.add("Unaccounted for: {empties.with_noun("file is", "files are")} empty.\n")
  }

  missed = survey.missed_disk_count()
  if missed > 0 {
    disks_were_not = missed.with_noun("mounted disk wasn't", "mounted disks weren't")
    text.add("Unaccounted for: {disks_were_not} surveyed.\n")
  }

  if not survey.gone.is_empty() {
    text.add("Unaccounted for: {survey.gone.size.with_noun("record is", "records are")} gone.\n")
  }

  disks = survey.drives.filter_map(drive => drive.disk)
  if Set.of(disks).size < disks.size {
    text.add("Only a trial: some of these folders are really on one disk.\n")
  }

  text
}

fn away_lines(drives: [Drive]) -> Text {
  var text = ""
  for drive in drives {
    made = drive.cataloged else continue
    clock = time.time_of_day(made)
    when = "{time.date(made)} {clock.hour.zero_pad(2)}:{clock.minute.zero_pad(2)} UTC"
    text.add("Away: {printf.replace_control_chars(drive.folder)}, cataloged {when}.\n")
  }

  text
}

fn plan_summary(plan: Plan, waiting: Int) -> Text {
  var text = ""
  proposals = plan.ledger.proposals
  if not proposals.is_empty() {
    size = size_text(proposals.sum(proposal => proposal.file.contents.size))
    text.add("Proposed: {proposals.size.with_noun("new copy", "new copies")}, {size} in all.\n")
  }

  if not plan.no_room.is_empty() {
    records = "{plan.no_room.size.with_noun("record")}, {total_size(plan.no_room)} in all"
    text.add("No room: {records}, would still be at risk.\n")
  }

  if waiting > 0 {
    records_are = waiting.with_noun("record is", "records are")
    text.add("Waiting: {records_are} only on drives that are away.\n")
  }

  text
}

fn drives_section(survey: Survey, plan: Plan) -> Text {
  var rows: List<List<Text>> = [["folder", "travels in", "records", "only here", "free"]]
  for at, drive in survey.drives {
    held = survey.records.count(record => record.is_on(at))
    alone = survey.records.count(record => record.is_on(at) and record.copies(survey.drives) == 1)
    free = room_text(plan.ledger.targets[at].room)
    rows.push([drive.folder, drive.place, held.with_commas(), alone.with_commas(), free])
  }

  section("Drives", rows, [:left, :left, :right, :right, :right])
}

fn room_text(room: Room) -> Text {
  match room {
    :free(space) => size_text(space.bytes)
    :read_only => "read-only"
    :unknown => "unknown"
    :away => "away"
  }
}

fn losses_section(survey: Survey, specimens: [Specimen]) -> Text {
  var rows: List<List<Text>> = [
    ["place", "records left", "records lost", "size lost", "specimens hit"],
  ]

  for place in places_of(survey.drives) {
    lost = survey.records.filter(record => not record.survives_loss_of(place, survey.drives))
    left = survey.records.size - lost.size
    hit = specimens.count(specimen => {
      specimen.name is not none
        and specimen.entries.any(entry => not entry.record.survives_loss_of(place, survey.drives))
    })

    rows.push([
      place,
      left.with_commas(),
      lost.size.with_commas(),
      total_size(lost),
      hit.with_commas(),
    ])
  }

  section("If one place is lost", rows, [:left, :right, :right, :right, :right])
}

fn specimens_section(survey: Survey, specimens: [Specimen]) -> Text {
  if specimens.is_empty() { return "" }
  var rows: List<List<Text>> = [
    ["specimen", "records", "1 (at risk)", "2", "3 or more", "not counted"],
  ]

  for specimen in specimens {
    places = specimen.entries.map(entry => entry.record.places(survey.drives).size)
    rows.push([
      title_of(specimen),
      places.size.with_commas(),
      places.count(count => count == 1).with_commas(),
      places.count(count => count == 2).with_commas(),
      places.count(count => count >= 3).with_commas(),
      specimen.uncounted.with_commas(),
    ])
  }

  title = "Each specimen's records, by their number of independent copies"
  section(title, rows, [:left, :right, :right, :right, :right, :right])
}

fn records_section(survey: Survey, specimens: [Specimen], lists_all: Bool) -> Text {
  var text = ""
  for specimen in specimens {
    rows = specimen.entries
      .filter(entry => lists_all or entry.record.is_at_risk(survey.drives))
      .map(entry => record_row(entry, survey))

    text.add(section(title_of(specimen), rows, [:left, :right]))
  }

  under(if lists_all { "All records" } else { "Records at risk" }, text)
}

fn record_row(entry: Entry, survey: Survey) -> List<Text> {
  Entry { record, file } = entry
  places = record.places(survey.drives).join(" and ")
  [
    survey.drives[file.drive].path_of(file.path),
    size_text(record.contents.size),
    record.copies(survey.drives).with_noun("copy", "copies"),
    if record.is_at_risk(survey.drives) { "only in {places}" } else { "in {places}" },
  ]
}

fn title_of(specimen: Specimen) -> Text { specimen.name else "(no specimen)" }

fn uncounted_section(survey: Survey) -> Text {
  rows = survey.uncounted.map(each => {
    row: List<Text> = [survey.drives[each.drive].path_of(each.path), explain(each.reason)]
    row
  })

  section("Not counted as copies", rows, [])
}

fn explain(reason: Reason) -> Text {
  match reason {
    :link(target) => "only a link to {target}"
    :stray_link(target) => "only a link to {target}, which leads to nothing that was surveyed"
    :hard_link(other_name) => "only a hard link to {other_name}"
    :other_disk(_, _) => "on another disk that's mounted here"
    :housekeeping => "trash, or a folder of the system's"
    :unreadable(cause) => "unreadable: {cause}"
    :shortened(size, whole_size, name) =>
      "shortened: {size.with_commas()} of the {whole_size.with_commas()} bytes of {name}"
    :empty => "empty"
    :special => "not a regular file"
  }
}

fn destination(batch: Batch, to: Drive) -> Text {
  if batch.folder is some(folder) { to.path_of(folder) } else { to.folder }
}

// A batch's table names its two drives and its folder, and has one row for each of its files.
spec fn batch_table(batch: Batch, drives: [Drive]) -> [u8] {
  from = drives.get(batch.from) else return []
  to = drives.get(batch.to) else return []
  section(
    "from {from.folder} ({from.place}) into {destination(batch, to)} ({to.place})",
    batch.files.map(file => sized_row(file.path, file.contents.size)),
    [:left, :right],
  )
}

fn batch_tables(batches: [Batch], drives: [Drive]) -> Text {
  claim result.bytes == batches.flat_map(batch => batch_table(batch, drives))

  var text = ""
  for done, batch in batches {
    invariant text.bytes == batches[..done].flat_map(each => batch_table(each, drives))

    (from, to) = (drives[batch.from], drives[batch.to])
    title = "from {from.folder} ({from.place}) into {destination(batch, to)} ({to.place})"
    rows = batch.files.map(file => sized_row(file.path, file.contents.size))
    text.add(section(title, rows, [:left, :right]))
  }

  text
}

fn first_files_section(title: Str, records: [Record], drives: [Drive]) -> Text {
  rows = records.map(record => {
    file = record.files[0]
    sized_row(drives[file.drive].path_of(file.path), file.contents.size)
  })

  section(title, rows.sorted(), [:left, :right])
}

fn sized_row(path: Str, size: Size) -> List<Text> { [path, size_text(size)] }

fn total_size(records: [Record]) -> Text { size_text(records.sum(record => record.contents.size)) }
