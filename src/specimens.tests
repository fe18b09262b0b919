import ./records { match_by_contents }
import ./samples { drives_in, file_on }

fn survey_of(files: [File]) -> Survey {
  Survey { drives: drives_in(["truck", "tent"]), records: match_by_contents(files), uncounted: [] }
}

// The memory that the specimens take, and the time that the report takes, grow with this.
fn files_held(specimens: [Specimen]) -> Int {
  specimens.sum(specimen => specimen.entries.sum(entry => entry.record.files.size))
}

test "a file that's in every specimen's folder doesn't take room for each pair of them" {
  files = List.filled_by(400, at => file_on(at % 2, "MOR-{at / 2}/scale.jpg", "scale bar"))
  specimens = sort_by_specimen(survey_of(files), "*")
  expect specimens.size == 200 and files_held(specimens) <= 800
}
