// These tests run the real main on a simulated machine.
import server/scenarios { CommandResult, check_all_or_nothing, read_file, run_command, write_file }
import ./viewer { images_in }

// It has every part of the language, since thorough runs damage it in search of a panic.
const lesson = `
  title "Meşk"  # A comment.
  pen 2 mm
  paper A5 landscape
  nib 65
  let tall = 5
  stroke upright(height = tall, lean = 0.25) {
    top: (-lean, height) heading down + 5 nib 70
    (0, height / 2) corner
    (lean * 2, 0) touch 0.5
    measure height from end to top shift 1.5
  }
  figure pair {
    first: draw upright
    draw upright(lean: -1) with top at first.end + (-1, first.top.y) bare
    foot: first.end
  }
  row "Elif" pair
  figure line(lean) { draw upright(lean: lean) bare; draw pair gap 0.5 bare mark }
  row line(0 to 0.5) width 1
  indent 7.5 mm
  `

fn with_tool(scene: fn()) {
  scenarios.run(main, autostart: false, files: [("in.reed", lesson), ("old.svg", "old")], scene)
}

test "a sheet is printed or saved, from a file or from standard input" with scenarios {
  with_tool(() => {
    printed = run_command("in.reed")
    expect printed.exit_code == 0 and printed.stdout.count(`class="dot"`) == 5
    expect run_command("-", input: lesson) == printed
    expect run_command("in.reed -o old.svg") == CommandResult {}
    expect read_file("old.svg") == printed.stdout
  })
}

test "the format goes by --format, or else by the name of the output" with scenarios {
  with_tool(() => {
    page = run_command("in.reed --format html").stdout
    expect page.starts_with("<!doctype html>")
    expect run_command("in.reed -o a.HTML") == CommandResult {}
    expect read_file("a.HTML") == page
    expect run_command("in.reed -o a.txt --format html") == CommandResult {}
    expect read_file("a.txt") == page
    expect run_command("in.reed -o a.pdf") == CommandResult {
      exit_code: 2,
      stderr: "reed: end the name after --out with .svg or .html, or give --format\n",
    }
  })
}

test "--pen replaces the source's pens" with scenarios {
  with_tool(() => {
    image = run_command("in.reed --pen 1.5 -p 4").stdout
    expect ["1.5", "2", "4"].map(width => image.count(">{width} mm ·")) == [1, 0, 1]
    refused = run_command("in.reed --pen 0")
    expect refused.exit_code == 2 and refused.stderr.contains("a pen is from 0.1 to 50 mm wide")
  })
}

test "a web page has a leaf for each --pen, with the title, the caption and that pen"
    with scenarios {
  with_tool(() => {
    source = `
      title "Meşk & ب"; pen 3 mm; paper letter landscape; nib 90
      stroke bar { (0, 1); (-2.5, 1); measure width from start to end shift 1 }
      row "الباء 2." bar
      `
    leaves = images_in(run_command("- --format html --pen 12 -p 20", input: source).stdout)
    expect leaves.map(leaf => leaf.all("text").map(text => text.text)) == [
      ["Meşk & ب", "50 mm", "1 / 1", "12 mm · ◆ 16.97 mm", "الباء 2.", "2.5", "1"],
      ["Meşk & ب", "50 mm", "1 / 1", "20 mm · ◆ 28.28 mm", "الباء 2.", "2.5", "1"],
    ]
    expect leaves.map(leaf => leaf.all("tracing").size) == [3, 2]
    models = leaves.map(leaf => leaf.only("model"))
    expect models.map(model => model.get("transform")) == ["translate(243,53)", "translate(239,81)"]
  })
}

const readme: Str = embed "../README.md"

test "README.md's first lesson runs as it's shown, and gives the sheets that it says"
    with scenarios {
  [first] = readme.split_text("```reed\n").list()[1..] else panic("one lesson")
  with_tool(() => {
    write_file("be.reed", first.cut_text("```").0)
    for command in readme.lines().filter_map(line => line.strip_prefix("tmp/main ")) {
      expect run_command(command) == CommandResult {}
    }

    [page] = images_in(read_file("be.html") else panic("it's saved")) else panic("one page")
    expect page.all("model").map(model => (model.all("guide").size, model.all("dot").size))
      == [(3, 5), (3, 9)]
    expect page.all("tracing").size >= 2
    expect images_in(read_file("pens.html") else panic("it's saved")).size == 2
  })
}

test "a mistake is reported with its place, and the old sheet is kept" with scenarios {
  with_tool(() => {
    write_file("bad.reed", lesson.replace("lean: -1", "lean: (0, 0)"))
    expect run_command("bad.reed -o old.svg") == CommandResult {
      exit_code: 1,
      stderr: """
        bad.reed:7:9: expected a number, but this is a point
          in 'upright', called on line 14
          in 'pair', called on line 17

        """,
    }

    expect read_file("old.svg") == "old"
  })
}

test "a mistake in a default says which row led to it" with scenarios {
  with_tool(() => {
    source = "stroke s(a, b = 1 / a) \{ (0, 0); (a, b) }\nrow s(1)\nrow s(0)"
    expect run_command("-", input: source).stderr
      == "-:1:19: this divides by zero\n  in 's', called on line 3\n"
  })
}

test "the source is never overwritten" with scenarios {
  with_tool(() => {
    write_file("in.svg", lesson)
    expect run_command("in.svg -o ./in.svg")
      == CommandResult { exit_code: 2, stderr: "reed: the sheet would overwrite its source\n" }
    expect read_file("in.svg") == lesson
  })
}

test "a file that can't be read or written has its own exit code" with scenarios {
  with_tool(() => {
    write_file("latin.reed", [u8(0xfe)])
    expect run_command("latin.reed")
      == CommandResult { exit_code: 2, stderr: "reed: latin.reed isn't UTF-8 text\n" }
    expect run_command("x")
      == CommandResult { exit_code: 2, stderr: "reed: \"x\": no such file or folder\n" }
    unsaved = run_command("in.reed -o missing/a.svg")
    expect unsaved.exit_code == 3 and unsaved.stdout == ""
    expect unsaved.stderr.contains("missing/a.svg")
  })
}

test "whatever fails, the saved sheet is the old one or the new one" with scenarios {
  with_tool(() => check_all_or_nothing("in.reed -o old.svg"))
}

test "a mistake has the same place, whichever line break the editor uses" with scenarios {
  with_tool(() => {
    bad = lesson.replace("lean: -1", "lean: (0, 0)")
    ending = each("\r\n", "\r", "\u{2028}")
    expect run_command("-", input: bad.replace("\n", ending)) == run_command("-", input: bad)
  })
}

test "a width that can't be had, or a gap with no body, is reported with its line" with scenarios {
  with_tool(() => {
    top = "pen 5 mm\npaper A5\nnib 45\nstroke elif \{ (0, 5); (0, 0) }\n"
    write_file(
      "lesson.reed",
      top + `
        stroke bar(length) { (0, 0); (-length, 0) }
        figure ba(stretch) { draw bar(stretch); draw elif gap 1 }
        row ba(3.05 to 7.7) width 20
        `,
    )
    expect run_command("lesson.reed") == CommandResult {
      exit_code: 1,
      stderr: "lesson.reed:7:5: 'ba' is narrower than 20 dots over its whole range: "
        + "the nearest width is 9.65\n",
    }

    write_file(
      "lesson.reed",
      top + `
        stroke nokta { (-0.25, 0.25); (0.25, -0.25) }
        figure f {
          draw nokta mark
          draw elif gap 1
        }
        row f
        `,
    )
    expect run_command("lesson.reed") == CommandResult {
      exit_code: 1,
      stderr: "lesson.reed:8:17: a gap needs a stroke before it that isn't a mark\n"
        + "  in 'f', called on line 10\n",
    }
  })
}

test "a wrong indent is reported with its line" with scenarios {
  with_tool(() => {
    rest = "stroke elif \{ (0, 5); (0, 0) }\nrow elif\n"
    (source, message) = each(
      ("{rest}indent 10\n", "3:10: expected 'mm', but found the end of the line"),
      ("indent 10 mm\n{rest}indent 10 mm\n", "4:1: 'indent' is given twice"),
      ("pen 3 mm\nindent 100.5 mm\n{rest}", "2:8: an indent is from 0 to 100 mm"),
    )

    write_file("lesson.reed", source)
    expect run_command("lesson.reed")
      == CommandResult { exit_code: 1, stderr: "lesson.reed:{message}\n" }
  })
}

test "a mark that an indent leaves off the paper is reported with its row's line" with scenarios {
  with_tool(() => {
    write_file(
      "lesson.reed",
      `
        pen 5 mm; paper A5; nib 45; indent 0 mm
        stroke bar(length) { (0, 1); (-length, 1) }
        figure f { draw bar(4); draw bar(1) at (3, 3) mark }
        row f
        `,
    )
    expect run_command("lesson.reed") == CommandResult {
      exit_code: 1,
      stderr: "lesson.reed:4:5: with a 5 mm pen and an indent of 0 mm, "
        + "'f' needs 16 mm more on its right than the paper has\n",
    }
  })
}

const kept_for_sources = CommandResult {
  exit_code: 2,
  stderr: "reed: a sheet is never saved to a name that ends in .reed, "
    + "since it could overwrite its source or another lesson\n",
}

test "a lesson isn't replaced by its own sheet through a pipe, or by another's" with scenarios {
  with_tool(() => {
    write_file("b.reed", lesson)
    command = "{each("-", "b.reed")} --format svg -o in.reed"
    expect run_command(command, input: lesson) == kept_for_sources
    expect read_file("in.reed") == lesson
  })
}

test "a decimal comma in a call is pointed out, and isn't taken for two values" with scenarios {
  with_tool(() => {
    boat = `stroke boat(length, depth = 1) { (0, 1); (-length / 2, 1 - depth); (-length, 1) }`
    write_file("lesson.reed", "{boat}\nrow boat(1,5)\n")
    expect run_command("lesson.reed") == CommandResult {
      exit_code: 1,
      stderr: "lesson.reed:2:11: a comma between digits is unclear: "
        + "write a decimal as 1.5, or two values as 1, 5\n",
    }
  })
}

test "a decimal comma after a 0 is pointed out too" with scenarios {
  with_tool(() => {
    boat = `stroke boat(length, depth = 1) { (0, 1); (-length / 2, 1 - depth); (-length, 1) }`
    write_file("lesson.reed", "{boat}\nfigure f \{ draw boat(10,5) }\nrow f\n")
    refused = run_command("lesson.reed")
    expect refused.exit_code == 1 and refused.stdout == ""
    expect refused.stderr.starts_with("lesson.reed:2:24: a comma between digits")
  })
}

test "a mistake in a stretched figure says at which value, and in which row" with scenarios {
  with_tool(() => {
    stroke = `stroke s(n) { (0, 0); (-4.3, 0); (-n, 0) corner; (-n, 2) }`
    write_file("lesson.reed", "{stroke}\nrow s(3 to 12) width 8\n")
    expect run_command("lesson.reed") == CommandResult {
      exit_code: 1,
      stderr: """
        lesson.reed:1:34: this point is the same as the one before it
          in 's', called on line 2
          while trying the value 4.3, for the row on line 2

        """,
    }
  })
}

// Each of these goes wrong just when n is `bad`, or from there on.
table Trap  | source: Str {
  same      | `stroke s(n) { (0, 1); (-bad, 0); (-n, 0) corner; (-n, 2) }`
  default   | `stroke s(n, m = 1 / (n - bad)) { (0, 1); (-n, 0) }`
  touch     | `stroke s(n) { (0, 1); (-n, 0) touch 1.001 + (n - bad) / 20 }`
  nested    | `figure s(n) { draw t(n - bad) }; stroke t(m) { (0, 0); (m, 0) }`
  measuring | `stroke s(n) { (0, 1); (-n, 0); measure width from start to end shift 1 / (n - bad) }`
}

type Tenths = Int where 0 <= it <= 30

test "whatever goes wrong at a value, the message is the one by hand, with that value and its row" (
  trap: Trap,
  tenths: Tenths,
  has_odd_start: Bool,
  is_row_split: Bool,
) with scenarios {
  from = if has_odd_start { -1.25 } else { -1.0 }
  bad = (from + F64(tenths) / 10.0).to_fixed(2).without_trailing_zeros()
  top = "let bad = {bad}; {trap.source}\nstroke ok(n) \{ (0, 0); (n, 1) }; row ok(1)\n"
    + "row ok(1 to 3) width 2,{if is_row_split { "\n" } else { " " }}"
  with_tool(() => {
    by_hand = run_command("-", input: "{top}s({bad})")
    expect by_hand.exit_code == 1
    expect run_command("-", input: "{top}s({from} to 2) width 1") == CommandResult {
      exit_code: 1,
      stderr: "{by_hand.stderr}  while trying the value {bad}, for the row on line 3\n",
    }
  })
}

test "a mistake in a range itself, in its call or about its width names no value" with scenarios {
  with_tool(() => {
    model = each(
      "s(5 to 3) width 4",
      "s(3 to 1 / 0) width 4",
      "s(3 to 5) width 1 / 0",
      "s(3 to 5) width 9",
      "s(60 to 70) width 65",
      "s(m: 3 to 5) width 4",
      "t(3 to 5) width 4",
    )

    refused = run_command("-", input: "stroke s(n) \{ (0, 1); (-n, 0) }; row {model}")
    expect refused.exit_code == 1 and refused.stderr.lines().size == 1
  })
}
