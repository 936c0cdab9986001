fn read_name(name: Str) -> (Int, Bool, Int?)? {
  file = try File.named(0, name)
  (file.number, file.is_done, file.back_to)
}

test read_name {
  "7"           => some((7, false, none))
  "7.done"      => some((7, true, none))
  "7.back-to-4" => some((7, false, some(4)))
  "7.txt"       => none
  ".done"       => none
}

// Users' devices hold files with these names.
test "the files' names stay as they are" {
  expect image_path(2, 7).display() == "{folder_of(2)}/7"
  expect done_path(2, 7).display() == "{folder_of(2)}/7.done"
  expect note_path(2, 7, 4).display() == "{folder_of(2)}/7.back-to-4"
}
