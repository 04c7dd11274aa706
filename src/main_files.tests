// What the command accepts in the two files, and what it says when it refuses them.
import server/scenarios { run_command }
import ./command {
  daily, november_report, november_week, refusal, run_on, usual_attendance, usual_notes, with_files,
}

test "the order of the lines makes no difference to the report or the picture" with scenarios {
  with_files(usual_attendance, usual_notes, () => {
    scenarios.write_file("here2", usual_attendance.lines().reversed().join("\n"))
    scenarios.write_file("notes2", usual_notes.lines().reversed().join("\n"))
    expect run_command("here2 notes2 --min-observations 2 --svg second.svg")
      == run_command("here notes --min-observations 2 --svg first.svg")
    expect scenarios.read_file("first.svg") is some(first)
      and scenarios.read_file("second.svg") == first
  })
}

test "one time is one observation however it's written, but times seconds apart are two"
    with scenarios {
  here = "2026-11-02 Alder, Birch, Clover, Dove"
  jotted = """
    2026-11-02 9:30 Alder, Birch
    2026-11-02 09:30:00 Clover, Dove
    2026-11-02 10:30:00 Alder, Clover
    2026-11-02 10:30:20 Birch, Dove
    """
  sections = """
    Children
      Name    Here  Noted  Ties  Most often with
      Alder      3      2     1  Clover, 1 of 2
      Birch      3      2     1  Dove, 1 of 2
      Clover     3      2     1  Alder, 1 of 2
      Dove       3      2     1  Birch, 1 of 2

    Ties
      Alder and Clover  1 of 2  50%
      Birch and Dove    1 of 2  50%

    """
  expect run_on(here, jotted, "--min-observations 2 --threshold 40")
    == november_report(sections, observations: 3, threshold: 40, minimum: 2)
}

test "two teachers' files can be joined, though each began with a byte-order mark" with scenarios {
  here = "\u{feff}2026-11-02 Alder, Birch\r\n\u{feff}2026-11-03 Alder, Birch\r\n"
  jotted = "\u{feff}2026-11-02 9:30 Alder, Birch\r\n\u{feff}# The second notebook\r\n"
    + "\u{feff}\r\n\u{feff}2026-11-03 9:30 Alder, Birch\r\n"
  sections = """
    Children
      Name   Here  Noted  Ties  Most often with
      Alder     2      2     1  Birch, 2 of 2
      Birch     2      2     1  Alder, 2 of 2

    Ties
      Alder and Birch  2 of 2  100%

    """
  expect run_on(here, jotted, "--min-observations 2")
    == november_report(sections, observations: 2, minimum: 2)
}

test "a child isn't split by how an apostrophe, a hyphen or an i was typed" with scenarios {
  here = """
    2026-11-02 D'Arcy, Işık, İpek, Jo-Jo, Zoe, Zoë
    2026-11-03 D´Arcy, IŞIK, ipek, Jo—Jo, Zoe, Zoë
    2026-11-04 D`Arcy, ışık, İPEK, Jo−Jo, Zoe, Zoë
    2026-11-05 D′Arcy, Işık, İpek, Jo‒Jo, Zoe, Zoë
    2026-11-06 D＇Arcy, IŞIK, ipek, Jo-Jo, Zoe, Zoë
    2026-11-07 DʻArcy, ışık, İPEK, Jo-Jo, Zoe, Zoë
    """
  jotted = """
    # Checked on 2026-11-09 15:00 (see 2026-11-02)
    # 2026-11-02 10:30 Zoe / Zoë
    #2026-11-02 11:30 Zoe / Zoë
    2026-11-02 9:30 D'Arcy, Jo-Jo / Işık, İpek / Zoe, Zoë
    2026-11-03 9:30 D´Arcy, Jo—Jo / IŞIK, ipek / Zoe, Zoë
    2026-11-04 9:30 D`Arcy, Jo−Jo / ışık, İPEK / Zoe, Zoë
    2026-11-05 9:30 D′Arcy, Jo‒Jo / Işık, İpek / Zoe, Zoë
    2026-11-06 9:30 D＇Arcy, Jo-Jo / IŞIK, ipek / Zoe, Zoë
    2026-11-07 9:30 DʻArcy, Jo-Jo / ışık, İPEK / Zoe, Zoë
    """
  sections = """
    Children
      Name    Here  Noted  Ties  Most often with
      D'Arcy     6      6     1  Jo-Jo, 6 of 6
      İpek       6      6     1  Işık, 6 of 6
      Işık       6      6     1  İpek, 6 of 6
      Jo-Jo      6      6     1  D'Arcy, 6 of 6
      Zoe        6      6     1  Zoë, 6 of 6
      Zoë        6      6     1  Zoe, 6 of 6

    Ties
      D'Arcy and Jo-Jo  6 of 6  100%
      İpek and Işık     6 of 6  100%
      Zoe and Zoë       6 of 6  100%

    """
  expect run_on(here, jotted) == november_report(sections, observations: 6)
}

test "mistakes are reported with their file and line" with scenarios {
  with_files(usual_attendance, usual_notes, () => {
    scenarios.write_file("slips", "2026-11-02 9:30 Aldre\n\n2026-11-03 9:30 Birch\n")
    expect run_command("here slips") == refusal(1, [
      "slips:1: nobody in the attendance is called Aldre",
      "slips:3: the attendance doesn't have Birch here at that time",
    ])
    scenarios.write_file("empty", "")
    expect run_command("here empty") == refusal(1, ["the notes have no observations"])
    expect run_command("here notes --month 2026-12")
      == refusal(1, ["the attendance has no days in 2026-12"])
    expect run_command("here lost") == refusal(2, ["lost: no such file or folder"])
  })
}

test "a stay that begins as another ends is refused, on the later line" with scenarios {
  here = "2026-11-02 Alder, Fern (until 12:00)\n2026-11-02 Fern (from 12:00)\n"
  expect run_on(here, "2026-11-02 9:30 Alder, Fern\n")
    == refusal(1, ["here:2: Fern is already listed for that time on 2026-11-02"])
}

test "a child who is named twice at one time is refused, though the lines are apart"
    with scenarios {
  jotted = """
    2026-11-02 9:30 Alder, Birch
    2026-11-02 10:30 Clover
    2026-11-02 9:30 Clover, alder
    """
  expect run_on("2026-11-02 Alder, Birch, Clover\n", jotted)
    == refusal(1, ["notes:3: Alder is already noted at that time"])
}

test "a note in another encoding is refused with its line number" with scenarios {
  with_files(usual_attendance, usual_notes, () => {
    zoe_in_latin_1: List<u8> = ['Z', 'o', 0xe9]
    scenarios.write_file("old", concat(["2026-11-02 9:30 Alder\n2026-11-03 9:30 ", zoe_in_latin_1]))
    expect run_command("here old") == refusal(1, ["old:2: this line isn't UTF-8 text"])
  })
}

test "an afternoon that's written as the night is refused, in either file" with scenarios {
  here = daily(november_week, ["Alder, Birch, Fern (until 12:00)"])
  afternoon = ["1:00", "1:30", "2:00", "2:30"]
  jotted = daily(november_week, [
    "9:30 Alder, Fern / Birch",
    "1:00 Alder, Birch",
    "1:30 Alder, Birch",
    "2:00 Alder, Birch",
    "2:30 Alder, Birch",
  ])
  advice = "is before 6:00, so use the 24-hour clock, as in 13:30"
  messages = List.filled_by(20, at => {
    "notes:{at / 4 * 5 + at % 4 + 2}: {afternoon[at % 4]} {advice}"
  })

  expect run_on(here, jotted) == refusal(1, messages.map(message => message[..]))
  expect run_on("2026-11-02 Alder, Birch, Fern (from 05:59)\n", "2026-11-02 9:30 Alder, Birch\n")
    == refusal(1, ["here:1: 05:59 {advice}"])
}

test "a line that was joined onto a comment or a name is refused" with scenarios {
  expect run_on(
    "2026-11-02 Alder, Birch\n",
    "2026-11-02 9:30 Alder, Birch\n# done2026-11-02 10:30 Alder / Birch\n",
  ) == refusal(1, ["notes:2: a note seems to be joined to this comment, so give it its own line"])
  expect run_on(
    "2026-11-02 Alder, Birch\n2026-11-03 Alder, Birch 2026-11-04 Alder\n",
    "2026-11-02 9:30 Alder, Birch\n",
  )
    == refusal(1, [
      "here:2: \"Birch 2026-11-04 Alder\" has a date in it, so two lines may be joined",
    ])
}

test "a name that ends in a date is refused" with scenarios {
  here = "2026-11-02 Alder, Birch\n2026-11-03 Alder, Birch 2026-11-04\n"
  expect run_on(here, "2026-11-02 9:30 Alder, Birch\n")
    == refusal(1, ["here:2: \"Birch 2026-11-04\" has a date in it, so two lines may be joined"])
}
