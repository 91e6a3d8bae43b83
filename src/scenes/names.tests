// How names match, in new counts and in older ones.
import server/scenarios { write_file }
import ../tally { Tally }
import ./helpers {
  expect_output, expect_refused, forge, needs_only, output_of, saved_count, tell, teller_at,
  with_bundles, with_saved_count,
}

// An earlier version saved this, once it had elected Sıla.
const old_spelling: Str = embed "../golden/old-spelling.json"

fn with_old_spelling(scene: fn()) {
  ballots = "YILMAZ\nYILMAZ\n\u{feff}Yılmaz\n\u{feff}# second box\nSıla\nSıla\nSila\n"
  with_saved_count(old_spelling, [("east", ballots)], scene)
}

test "three ballots for YILMAZ elect Yılmaz" with scenarios {
  with_bundles(() => {
    write_file("all", "YILMAZ\nYILMAZ\nYILMAZ\nAnn\n")
    _ = output_of("open count --cast 4 -c Yılmaz -c Ann all")
    expect tell("Pat", "y").stdout.lines().last() == "Yılmaz is elected."
  })
}

test "two Windows files can be joined into one bundle" with scenarios {
  with_bundles(() => {
    write_file("all", "\u{feff}Ann\r\n" + "\u{feff}Bo\r\nBo\r\n")
    expect output_of("open count --cast 3 -c Ann -c Bo all")
      == "Sealed 3 ballots in 1 bundle. Round 1 is open.\n"
  })
}

test "a new count reads each way of typing a name, and prints it as it was given" with scenarios {
  with_bundles(() => {
    write_file(
      "east",
      "YILMAZ\nYILMAZ > O’Neil\nyilmaz > Mary\u{a0}Lee\nAnn > ipek > Mary \t Lee\n"
        + "\u{feff}# second box\nAnn > MaryLee\n\u{feff}Yılmaz\nÁnn\nAnn\n",
    )
    candidates = `-c Ann -c Yılmaz -c "O'Neil" -c "Mary Lee" -c İpek`
    expect output_of("open count --cast 8 {candidates} east") == """
      east: line 6 is invalid, as it names someone who isn't a candidate
      east: line 8 is invalid, as it names someone who isn't a candidate
      Sealed 8 ballots in 1 bundle. Round 1 is open.

      """

    expect tell("Pat", "yes").stdout == """

      Round 1, bundle east: 8 ballots
        Ann          2
        Yılmaz       4
        O'Neil       0
        Mary Lee     0
        İpek         0
        (exhausted)  0
        (invalid)    2
        line 6 is invalid, as it names someone who isn't a candidate
        line 8 is invalid, as it names someone who isn't a candidate
      Post this tally? (yes, no or quit) Posted.
      That was the last bundle of round 1. Its totals account for the 8 ballots cast.
      Yılmaz is elected.

      """

    expect_refused("rule count east 6 --reads Ann", needs_only)
    expect output_of("rule count east 6 --reads ann --only") == """
      The chair rules that east line 6, "Ann > MaryLee", reads "Ann".
      The count goes back to round 1.

      """

    expect output_of("sheet count").contains("Yılmaz is elected, with 4 of the 6 votes in play.\n")
  })
}

test "open refuses a name that's only typed differently from another" with scenarios {
  with_bundles(() => {
    for file in ["batı", "bati"] { write_file(file, "Sila\n") }
    expect_refused("open count --cast 1 -c Sıla -c Sila batı", "two candidates are named Sila")
    expect_refused("open count --cast 2 -c Sıla batı bati", "two bundles are named bati")
    expect_refused(
      "open count --cast 1 -c (İNVALİD) batı",
      "(İNVALİD) is reserved for a row of the sheet",
    )
  })
}

test "open refuses a candidate whose name begins with a byte-order mark" with scenarios {
  with_bundles(() => {
    write_file("east", "Ann\n")
    expect_refused(
      "open count --cast 1 -c Ann -c \u{feff}Bo east",
      "\u{feff}Bo can't be written on a ballot, as it begins with a byte-order mark",
    )
  })
}

test "the chair's commands take each way of typing a name" with scenarios {
  with_bundles(() => {
    write_file("batı", "Sıla\nİpek\n")
    _ = output_of("open count --cast 2 -c Sıla -c İpek batı")
    expect_refused("reassign count BATI", "nobody is counting batı")
    expect output_of("challenge count BATI 1 --as Lee") == "Lee challenges batı line 1, \"Sıla\".\n"
    expect output_of("rule count bati 1 --reads \u{feff}SILA>ipek")
      == "The chair rules that batı line 1, \"Sıla\", reads \"Sıla > İpek\".\n"
    _ = teller_at("Sam", 1, "batı")
    expect output_of("reassign count BATI").starts_with("Sam's claim on batı is void.")
    pat = teller_at("Pat", 1, "batı")
    pat.type_text("y\n")
    expect_output(pat, "tied")
    expect output_of("decide count --drop ipek") == "İpek is eliminated. Round 2 is open.\n"
  })
}

test "a ruling takes a line with a byte-order mark just as the tally did" with scenarios {
  with_bundles(() => {
    write_file("all", "Ann\n\u{feff}# box\n\u{feff}\n\u{feff} Ann\n \u{feff}Ann\n")
    _ = output_of("open count --cast 3 -c Ann -c Bo all")
    _ = tell("Pat", "y")
    for line in [2, 3] {
      expect_refused("rule count all {line} --reads -", "all line {line} isn't a ballot")
    }

    expect output_of("rule count all 4 --reads Ann>Bo")
      == "The chair rules that all line 4, \"Ann\", reads \"Ann > Bo\".\n"
    expect output_of("rule count all 5 --reads Ann>Bo").ends_with("goes back to round 1.\n")
  })
}

test "an older count's sheet stays true" with scenarios {
  with_old_spelling(() => {
    expect output_of("sheet count") == """
      Candidates: Yılmaz, Sıla, Sila
      Ballots cast: 7

        Bundle  Ballots  SHA-256
        east          7  08812c4973be3f028aba3e052ed562be24a330d9ae98a48dd515e0f4f4b4aec6

      Round 1
        Yılmaz       0
        Sıla         2
        Sila         1
        (exhausted)  0
        (invalid)    4

        Bundle  Teller  First choices
        east    Pat     Sıla 2; Sila 1; (invalid) 4

        Reconciled by Pat: 3 votes + 0 exhausted + 4 invalid = 7 cast.
        Sıla is elected, with 2 of the 3 votes in play.

      """
  })
}

test "an older count is ruled on and recounted as it was first read" with scenarios {
  with_old_spelling(() => {
    before = output_of("sheet count")
    for ranking in ["YILMAZ>Sila", "\u{feff}Yılmaz>Sila"] {
      expect_refused(
        "rule count east 1 --reads {ranking}",
        "the ranking is invalid, as it names someone who isn't a candidate",
      )
    }

    expect output_of("challenge count east 4 --as Lee")
      == "Lee challenges east line 4, \"\u{feff}# second box\".\n"
    _ = output_of("rule count east 4 --stands")
    expect output_of("rule count east 3 --reads Yılmaz>Sıla>Sila").ends_with("back to round 1.\n")
    pat = teller_at("Pat", 1, "east")
    pat.type_text("y\n")
    expect_output(pat, "Yılmaz and Sila are tied")
    expect saved_count().rounds[0].totals == Tally { votes: [1, 2, 1], invalid: 3 }

    expect_refused("decide count --drop YILMAZ", "no candidate is named YILMAZ")
    expect output_of("decide count --drop SILA") == "Sila is eliminated. Round 2 is open.\n"
    expect output_of("sheet count").starts_with(before)
  })
}

test "an older count finds its bundles as it always did" with scenarios {
  with_old_spelling(() => {
    forge(`"east"`, `"batı"`)
    expect_refused("reassign count Batı", "nobody is counting batı")
    expect_refused(
      each("reassign count BATI", "challenge count BATI 1 --as Lee", "rule count BATI 1 --reads -"),
      "no bundle is named BATI",
    )
  })
}
