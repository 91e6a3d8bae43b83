const names: List<Text> = ["Ann", "Bo Li", "Zoë"]

test "case, spaces and how an accent was typed don't matter" {
  spelling = each(Spelling.all)
  expect read("ann>BO LI\n  Zoe\u{308} >\tAnn ", names, spelling)
    == Papers { ballots: [:ranked([0, 1]), :ranked([2, 0])], numbers: [1, 2] }
}

test "comments, empty lines and a Windows editor's marks aren't ballots" {
  spelling = each(Spelling.all)
  expect read("\u{feff}# Block A\r\n\r\nAnn\r\n  \r\n", names, spelling)
    == Papers { ballots: [:ranked([0])], numbers: [3] }
  expect read("", names, spelling) == Papers {}
}

test "a flawed paper is an invalid ballot, and its line is noted" {
  spelling = each(Spelling.all)
  (line, flaw) = each(
    ("-", Flaw.blank),
    ("Ann > > Zoë", Flaw.skipped_rank),
    ("Ann >", Flaw.skipped_rank),
    ("Ann > Bo", Flaw.unknown_name),
    ("Ann, Zoë", Flaw.unknown_name),
    ("Ann > Zoë > ann", Flaw.repeated_name),
  )
  expect read("# Block A\n{line}\nZoë\n", names, spelling) == Papers {
    ballots: [:invalid, :ranked([2])],
    numbers: [2, 3],
    invalid_lines: [InvalidLine { number: 2, flaw }],
  }
}

test "whatever is written on a line, it's one ballot" (scribbles: List<Text>) {
  spelling = each(Spelling.all)
  text = scribbles.map(scribble => "Ann{scribble.replace("\n", " ")}\n").join("")
  papers = read(text, names, spelling)
  expect papers.ballots.size == scribbles.size
  expect papers.invalid_lines.size == papers.ballots.count(ballot => ballot is :invalid)
}

test "every line of up to four words is read as NOTES.md says" {
  spelling = each(Spelling.all)
  words: List<(Text, Candidate?)> = [
    ("Ann", 0),
    ("ANN", 0),
    ("Bo Li", 1),
    ("Zoe\u{308}", 2),
    ("Zoe", none),
    ("-", none),
    ("", none),
  ]
  var written = List<(Text, Candidate?)>()
  for _ in 0..each(1..=4) { written.push(words[each(0..words.size)]) }

  line = written.map(word => word.0).join(" > ")
  known = written.filter_map(word => word.1)
  expected: List<Ballot> = if line.is_empty() {
    []
  } else if Set.of(known).size == written.size {
    [:ranked(known)]
  } else {
    [:invalid]
  }

  expect read(line, names, spelling).ballots == expected
}

test "amending a ballot is like retyping its line" {
  spelling = each(Spelling.all)
  var lines: List<Text> = ["# Block A", "Di", "", "Ann", "Ann > Ann", "-"]
  var papers = read(lines.join("\n"), names, spelling)
  for _ in 0..2 {
    (number, typed) = (each(2, 4, 5, 6), each("-", "zoë>ann"))
    papers.amend(number, read_ruling(typed, names, spelling) else panic("it's a ballot line"))
    lines[number - 1] = typed
    expect papers == read(lines.join("\n"), names, spelling)
  }
}

test "a reading is one valid or blank ballot line" {
  spelling = each(Spelling.all)
  expect read_ruling(" bo li>ANN ", names, spelling) == :ranked([1, 0])
    and read_ruling(" - ", names, spelling) == :invalid
  for text in ["", " ", "# Ann", "Ann\n> Zoë", "Ann\nZoë"] {
    expect read_ruling(text, names, spelling) is none
  }

  expect read_ruling("Ann >", names, spelling) fails :skipped_rank
  expect read_ruling("Ann > -", names, spelling) fails :unknown_name
  expect read_ruling("Ann > ann", names, spelling) fails :repeated_name
}

test "a line that's read by itself is the ballot that the whole bundle has there" {
  spelling = each(Spelling.all)
  text = "# Block A\n Zoë > ann \n\nDi\n-\n\u{feff}Ann\n \u{feff}Ann\n\u{feff}# Block B\n"
  whole = read(text, names, spelling)
  for number in -1..10 {
    expect read_line(text, number, names, spelling)?.ballot
      == whole.numbers.find(number).map(at => whole.ballots[at])
  }

  expect read_line(text, 2, names, spelling)?.written == "Zoë > ann"
}

test "files that are joined read as they would without their byte-order marks" {
  var joined = "", unmarked = ""
  for _ in 0..3 {
    file = each("", "\r\n", "# box\r\n", " Ann > Zoë\r\n", "-\n", "Di\n")
    joined.add(each("", "\u{feff}") + file)
    unmarked.add(file)
  }

  expect read(joined, names, :lenient) == read(unmarked, names, :lenient)
}
