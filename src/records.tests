import ./samples { drives_in, file_on }

test "files are matched by contents, whatever their names" {
  found = match_by_contents([
    file_on(0, "skull.jpg", "skull"),
    file_on(1, "skull.jpg", "femur"),
    file_on(1, "IMG_1.jpg", "skull"),
  ])

  expect found.map(record => record.files.map(file => "{file.drive}/{file.path}"))
    == [["0/skull.jpg", "1/IMG_1.jpg"], ["1/skull.jpg"]]
}

test "duplicates on one drive are one copy" {
  drives = drives_in(["truck", "tent"])
  record = match_by_contents([file_on(1, "a", "skull"), file_on(1, "b", "skull")])[0]
  expect record.copies(drives) == 1 and record.is_at_risk(drives)
}

test "drives that travel together share one fate" {
  drives = drives_in(["truck", "tent", "truck"])
  record = match_by_contents([file_on(0, "a", "skull"), file_on(2, "a", "skull")])[0]
  expect record.copies(drives) == 2 and record.places(drives) == ["truck"]
  expect record.is_at_risk(drives)
  expect record.survives_loss_of("tent", drives) and not record.survives_loss_of("truck", drives)
}

test "a record in two places survives the loss of either" {
  drives = drives_in(["truck", "tent"])
  record = match_by_contents([file_on(0, "a", "skull"), file_on(1, "b", "skull")])[0]
  expect not record.is_at_risk(drives)
  expect record.survives_loss_of(each("truck", "tent"), drives)
}
