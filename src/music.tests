// Follows a pupil who plays these notes from the top, and never asks to go back.
fn place_after(score: Str, notes: Str) -> Place? {
  piece = Piece(score)
  var place = top
  for letter in notes.chars {
    place = try piece.follow(place, note_named(letter), :carry_on)
  }

  place
}

expect Piece("GEE FDD CDEF").note_count() == 10

test "the right notes lead through the bars, and round again" {
  expect place_after("GEE FD", "GE") == Place { bar: 0, played: 2 }
  expect place_after("GEE FD", "GEEF") == Place { bar: 1, played: 1 }
  expect place_after("GEE FD", "GEEFDG") == Place { bar: 0, played: 1 }
}

test "a bar can be tried again, partway through or just after its last note" {
  expect place_after("GEE FDC", "GEEFDF") == Place { bar: 1, played: 1 }
  expect place_after("GEE FDC", "GEEGEEG") == Place { bar: 0, played: 1 }
}

test "skipping a note is wrong, and so is going back two bars" {
  expect place_after("GEE FDC", "GEF") is none
  expect place_after("GEE FDC", "GEEFG") is none
  expect place_after("GEE FDC", "E") is none
}

test "the pupil's intent settles a note that could be meant either way" {
  piece = Piece("CDCE")
  place = Place { bar: 0, played: 2 }
  expect piece.follow(place, :c, :carry_on) == Place { bar: 0, played: 3 }
  expect piece.follow(place, :c, :go_back) == Place { bar: 0, played: 1 }
}
