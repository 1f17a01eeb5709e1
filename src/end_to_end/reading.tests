// Files that are refused, rows that begin with #, and stray quotes.
import server/scenarios { CommandResult, run_command, write_file }
import ../main { with_tool }
import ./helpers { failure }

test "a spreadsheet's file is read, whatever its spaces, capitals, quotes and notes"
    with scenarios {
  with_tool(() => {
    lines = [
      "\u{feff}# RR Lyr, 2023",
      "Label, Uncertainty ,BJD,Brightness,Note",
      `"#12",0.010, 2460001.5 ,7.10,"the 8"" scope"`,
      "",
      `b,2e-2,2460002.5,"7.2","`,
      "haze, moon",
      `"`,
      `c,0.01,2460003.5,7.3,"6.5, 7.1, 7.8"`,
    ]

    write_file("star.csv", lines.join("\r\n") + "\r\n")
    expect run_command("correct star.csv") == CommandResult {
      stdout: """
        bjd,brightness,uncertainty
        2460001.5,7.1,0.01
        2460002.5,7.2,0.02
        2460003.5,7.3,0.01

        """,
    }
  })
}

test "a file that can't be used is refused by its name" with scenarios {
  with_tool(() => {
    write_file("bad.csv", "jd,brightness,uncertainty\n1,7,x\n")
    expect run_command("correct bad.csv")
      == failure(1, "bad.csv: line 2: uncertainty must be a number, but it's \"x\"")
    expect run_command("correct raw.csv --earth bad.csv --ra 0 --dec 0")
      == failure(1, "bad.csv: the header has no column named x")
    expect run_command("correct x") == failure(2, "\"x\": no such file or folder")
  })
}

test "a row whose first cell begins with # isn't skipped in silence" with scenarios {
  with_tool(() => {
    write_file("log.csv", "id,bjd,brightness,uncertainty\n#11,1,7,0.1\n#12,2,8,0.1\nb,3,9,0.1\n")
    write_file("lookup.csv", "# a,b,c\nbjd,brightness,uncertainty\n# dusk\n#N/A,7,0.1\n4,8,0.1\n")
    expect run_command("correct log.csv lookup.csv") == CommandResult {
      stdout: "bjd,brightness,uncertainty\n3,9,0.1\n4,8,0.1\n",
      stderr: "starperiod: warning: log.csv: skipped 2 rows beginning with #, first at line 2\n"
        + "starperiod: warning: lookup.csv: skipped 1 row beginning with #, first at line 4\n",
    }
  })
}

test "a short row that begins with # isn't skipped in silence" with scenarios {
  with_tool(() => {
    write_file(
      "star.csv",
      "label,bjd,brightness,uncertainty\n11,2460001.5,7.1,0.01\n#12,2460002.5,7.2\n"
        + "# cloudy, stopped early\n#N/A,2460003.5,7.3\n14,2460004.5,7.4,0.01\n",
    )
    expect run_command("correct star.csv") == CommandResult {
      stdout: "bjd,brightness,uncertainty\n2460001.5,7.1,0.01\n2460004.5,7.4,0.01\n",
      stderr: "starperiod: warning: star.csv: skipped 2 rows beginning with #, first at line 3\n",
    }
  })
}

test "a # line is a comment unless it's below the header, with a row's commas or two numbers"
    with scenarios {
  with_tool(() => {
    write_file(
      "star.csv",
      "# 2023,1,2,3\nbjd,brightness,uncertainty,note\n2460001.5,7.1,0.01,clear\n#2460002.5\n"
        + "#\"2460003.5\",\"7.3\"\n# haze, then 2 clouds\n#N/A,N/A,N/A,cloud\n"
        + "2460005.5,7.5,0.01,\n",
    )
    expect run_command("correct star.csv") == CommandResult {
      stdout: "bjd,brightness,uncertainty\n2460001.5,7.1,0.01\n2460005.5,7.5,0.01\n",
      stderr: "starperiod: warning: star.csv: skipped 2 rows beginning with #, first at line 5\n",
    }
  })
}

const hidden = "star.csv: line 3: a quote isn't closed before a line that looks like another row"

test "ditto marks can't join a short row to the next" with scenarios {
  with_tool(() => {
    write_file(
      "star.csv",
      "bjd,brightness,note,uncertainty\n2460001.5,7.1,clear,0.01\n2460002.5,7.2,\"\n"
        + "2460003.5,7.3,\",0.5\n",
    )
    expect run_command("correct star.csv") == failure(1, hidden)
  })
}

test "ditto marks can't join a row to one that's commented out" with scenarios {
  with_tool(() => {
    write_file(
      "star.csv",
      "bjd,filter,brightness,uncertainty\n2460001.5,V,7.1,0.01\n2460002.5,\",7.2,0.01\n"
        + "#2460003.5,\",99.9,0.5\n2460004.5,V,7.4,0.01\n",
    )
    expect run_command("correct star.csv") == failure(1, hidden)

    write_file(
      "star.csv",
      "bjd,brightness,uncertainty,note\n2460001.5,7.1,0.01,clear\n2460002.5,7.2,0.01,\"\n"
        + "#2460003.5,7.3,0.01,\"\n2460004.5,7.4,0.01,haze\n",
    )
    expect run_command("fold star.csv --period 2") == failure(1, hidden)
  })
}

test "a note's later line may begin with #, if it looks like no row" with scenarios {
  with_tool(() => {
    write_file(
      "star.csv",
      "bjd,brightness,uncertainty,note\n2460001.5,7.1,0.01,\"haze, and comparison star\n"
        + "#2 was hidden\"\n2460002.5,7.2,0.01,clear\n",
    )
    expect run_command("correct star.csv") == CommandResult {
      stdout: "bjd,brightness,uncertainty\n2460001.5,7.1,0.01\n2460002.5,7.2,0.01\n",
    }
  })
}

// What a log's first cell may hold, some of which a CSV reader takes for more than text.
table Label | cell: Str {
  empty     | ""
  word      | "V12"
  numbered  | "#12"
  no_value  | "#N/A"
  indented  | " #12"
  quoted    | "\"#12\""
  semicolon | ";12"
  ditto     | "\""
}

// The harm would be to lose a measurement unawares. This doesn't know which rows get skipped.
test "whatever its label, each row is printed or counted in a warning, or the file is refused" (
  labels: List<Label>,
) with scenarios {
  with_tool(() => {
    rows = List.filled_by(labels.size, i => "{labels[i].cell},{i},7,0.1\n")
    write_file("log.csv", "label,bjd,brightness,uncertainty\n" + rows.join(""))
    outcome = run_command("correct log.csv")
    if outcome.exit_code == 1 {
      expect labels.has(:ditto) and outcome.stdout.is_empty()
      return
    }

    missing = List.filled_by(labels.size, i => i).filter(i => not outcome.stdout.contains("\n{i},"))
    expect outcome.exit_code == 0 and outcome.stderr.is_empty() == missing.is_empty()
    if missing.first() is some(first) {
      expect outcome.stderr.contains(" {missing.size} row")
      expect outcome.stderr.ends_with(" line {first + 2}\n")
    }
  })
}
