// The command itself. The tests of what a review does are in scenes/.
import server/scenarios { CommandResult, run_command, write_file }
import ./keyboard { control_c }
import ./scenes/helpers { bolts, play, press, quit, start }

test "the sample opens, and can be resumed" with scenarios {
  play(() => {
    program = start("--sample", "SURE")
    press(program, "y{control_c}", "")
    expect program.wait_for_exit(5s) == 130
    expect quit(start("--sample", "Resumed after 1 step")) == 0
  })
}

test "what can't be opened is refused with a reason" with scenarios {
  play(() => {
    write_file("ragged.csv", "sku,name\nA,bolt, hex\n")
    write_file("parts.csv", bolts)
    expect run_command("").exit_code == 2
    expect run_command("parts.csv --sample").exit_code == 2
    expect run_command("missing.csv").stderr.contains("no such file")
    expect run_command("parts.csv").stderr.contains("can't use the terminal")
    expect run_command("ragged.csv") == CommandResult {
      exit_code: 1,
      stderr: "partsreview: can't read ragged.csv: line 2 has 3 cells, but the heading row has 2\n",
    }
  })
}
