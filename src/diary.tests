test "every room in a plan has its description" {
  day = each(Day.all)
  drawn = days.floor_symbols.char_list().count(symbol => day.plan.contains("{symbol}"))
  expect rooms(day).size == drawn - 1
}

test "the report lists each day, and judges the week as a whole" {
  monday = FinishedDay { day: :monday, wrong_notes: 0 }
  expect report([monday]).contains("it was perfect")
  expect report([monday, FinishedDay { day: :tuesday, wrong_notes: 3 }])
    .contains("entering the cat")
  expect report([monday, FinishedDay { day: :tuesday, wrong_notes: 1 }]) == """
    SATURDAY: Miss Pym's report
      Lightly Row        flawless
      London Bridge      1 wrong note
    "Promising, I hear. The hands are no better, but what remarkable calves."
    """
}
