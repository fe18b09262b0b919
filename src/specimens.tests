import ./records { match_by_contents }
import ./samples { drives_in, file_on }

fn survey_of(files: [File]) -> Survey {
  Survey { drives: drives_in(["truck", "tent"]), records: match_by_contents(files), uncounted: [] }
}

// The memory that the specimens take, and the time that the report takes, grow with this.
fn files_held(specimens: [Specimen]) -> Int {
  specimens.sum(specimen => specimen.entries.sum(entry => entry.record.files.size))
}

test "a file that's in every specimen's folder doesn't take room for each pair of them" {
  files = List.filled_by(400, at => file_on(at % 2, "MOR-{at / 2}/scale.jpg", "scale bar"))
  specimens = sort_by_specimen(survey_of(files), "*")
  expect specimens.size == 200 and files_held(specimens) <= 800
}

type Photo = skull | tooth | scale_bar

test "however records are shared, what's held grows only with the files and the drives" (
  drawn: List<(Bool, u8, Photo)>,
) {
  files = List.filled_by(drawn.size, at => {
    (is_in_tent, specimen, photo) = drawn[at]
    file_on(if is_in_tent { 1 } else { 0 }, "MOR-{specimen}/{at}", photo.name)
  })

  survey = survey_of(files)
  expect files_held(sort_by_specimen(survey, "*")) <= files.size * survey.drives.size
}
