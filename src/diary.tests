test "every room in a plan has its description" {
  day = each(Day.all)
  drawn = days.floor_marks.char_list().count(mark => day.plan.contains("{mark}"))
  expect rooms(day).size == drawn - 1
}

test "the report lists each day, and judges the week as a whole" {
  monday = Mark { day: :monday, wrong_notes: 0 }
  expect report([monday]).contains("it was perfect")
  expect report([monday, Mark { day: :tuesday, wrong_notes: 3 }]).contains("entering the cat")
  expect report([monday, Mark { day: :tuesday, wrong_notes: 1 }]) == """
    SATURDAY: Miss Pym's report
      Lightly Row        flawless
      London Bridge      1 wrong note
    "Promising, I hear. The hands are no better, but what remarkable calves."
    """
}
