import ./solver

test "a line of steps stops at a wall" {
  var game = corridor("CD", "CD")
  reply = game.type("ene")
  expect reply.contains(story.bump) and reply.contains("A[C]D")
}

test "a bump costs nothing, even with Mother on the stairs" {
  var game = corridor("GCD", "CD")
  _ = game.type("e")
  _ = game.type("e")
  before = game
  expect game.type(each("n", "ne", "rs")).contains(story.bump)
  expect game == before
}

test "a line of steps stops at a wrong note, with a shout and footsteps" {
  var game = corridor("CGCD", "CD")
  reply = game.type("eeee")
  expect reply.starts_with("The board groans out G, with the tune at D.")
  expect reply.contains("\"From the top!\" Footsteps on the stairs.")
  expect reply.contains("A C[G]C D") and reply.contains("Mother  on the stairs")
}

test "each wrong note has its own shout, and the Mother line says where she has got to" {
  var game = corridor("Ga~", "CD")
  expect game.type("look").lines().has("Mother  upstairs, suspecting nothing")

  first = game.type("e").lines().map(line => Text(line))
  expect first[0] == "The board groans out G, with the tune at C."
  expect first[1] == "\"From the top!\" Footsteps on the stairs."
  expect first.has("Mother  on the stairs, listening")

  second = game.type("e").lines().map(line => Text(line))
  expect second[0] == "The loose board clatters A A, with the tune at C."
  expect second[1].starts_with("\"From the top! I shan't tell you again.\"")
  expect second.has("Mother  just outside the door: one more wrong note will do it")

  third = game.type("e").lines().map(line => Text(line))
  expect third[0] == "The rug makes no sound at all, with the tune at C."
  expect third[1].starts_with("\"From the top!\" The last footsteps, and then the door.")
  expect third.has("Mother  upstairs, with her door open")
}

test "a loose board that's only wrong the second time is told what should have followed" {
  var game = corridor("Cd", "CDE")
  expect game.type("ee").lines()[0]
    == "The loose board clatters D D, with the tune at D and then E."
}

test "once Mother has come down, she isn't heard from upstairs" {
  var game = corridor("GCD", "CDE")
  expect game.type("e").contains("Mother  on the stairs")

  remark = game.type("eew")
  expect remark.contains("Slowly, and get it right") and not remark.contains("Upstairs")
  expect not game.type("quit").contains("Upstairs")
}

test "a hopeless slip is pointed out in that reply only, even though some step is safe" {
  var game = corridor("GCDB", "CD")
  reply = game.type("e")
  expect reply.lines()[2] == story.no_quiet_way(:stool)
    and not reply.contains("Every step from here")
  expect not game.type(each("look", "hint", "e", "n", "undo", "xyzzy")).contains("no quiet way")
}

test "the slip that brings Mother in is never called hopeless" {
  var game = corridor("GGG", "CD")
  for _ in 0..2 { expect game.type("e").contains("no quiet way") }
  expect not game.type("e").contains("no quiet way")
}

test "being caught starts the same house afresh" {
  var game = corridor("GGG", "CD")
  fresh = game.attempt
  _ = game.type("e")
  _ = game.type("e")
  expect game.type("e").contains("marched back")
  expect game.attempt == fresh
}

test "the household remarks on a call and on a second try, once to a line" {
  var game = corridor("CD", "CDE")
  reply = game.type("eewewewewewewewewew")
  expect reply.count("Under the window") == 1 and reply.count("Slowly, and get it right") == 1
}

test "the cat's performance has a beginning and an end" {
  var game = game_in("#P\n#A&P\n##~~~~~\n#\n#\n#", "CD")
  expect game.type("e").contains("You shove Czerny")
  expect not game.type("seee").contains("Schoenberg")
  expect game.type("e").contains("Schoenberg")
}

test "steps after the way out aren't taken in tomorrow's house" {
  var game = game_in("#P#\n>A#\n#\n#\n#\n#", "CD")
  _ = game.type("weee")
  expect game.attempt == Game(1, :tuesday).attempt
}

test "a quiet week goes through every day, and ends" {
  var game = Game(5, :monday)
  for day in Day.all {
    expect game.day == day and not game.is_over
    moves = solver.way_out(game.attempt.house, game.attempt.state) else panic("no way out")
    reply = game.respond(:walk(moves)).join("\n")
    expect reply.contains("Nobody suspects") and not reply.contains("From the top")
    expect diary.rooms(day).all(description => reply.count(description) == 1)
    expect reply.contains("Miss Pym's report") == (day is :friday)
    expect reply.lines().all(line => line.char_count() <= 80)
  }

  expect game.is_over
}

test "the report remembers the wrong notes of a try that ended in being caught" {
  var game = game_in("#P#\n>AGGG\n#\n#\n#\n#", "CD")
  for _ in 0..3 { _ = game.type("e") }
  _ = game.type("w")
  expect game.finished_days == [FinishedDay { day: :monday, wrong_notes: 3 }]
    and game.wrong_notes_today == 0
}

test "a wrong note is asked about at supper, and is on Saturday's report with every other day" {
  var game = game_in("#P#\n>AG\n#\n#\n#\n#", "AD")
  _ = game.type("e")
  var reply = game.type("ww")
  expect reply.contains("But after 1 wrong note, there will be questions at supper.")

  while not game.is_over {
    moves = solver.way_out(game.attempt.house, game.attempt.state) else panic("no way out")
    reply = game.respond(:walk(moves)).join("\n")
  }

  expect reply.contains("""
    SATURDAY: Miss Pym's report
      Lightly Row        1 wrong note
      London Bridge      flawless
      Ode to Joy         flawless
      Twinkle, Twinkle   flawless
      Brahms's Lullaby   flawless
    """)
}
