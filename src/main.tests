// The command itself. The tests of what a review does are in scenes/.
import server/scenarios { CommandResult, run_command, write_file }
import ./keyboard { control_c, down, right }
import ./scenes/helpers { bolts, play, press, quit, start, text_of }

test "the first review in README.md runs as it's shown" with scenarios {
  play(() => {
    write_file(
      "parts.csv",
      """
        sku,description,price
        P-100,BOLT HEX M8x40 ZN,0.30
        P-200,"Hex bolt, zinc, M8 x 40",0.28
        P-300,"Hex bolt, zinc, M10 x 40",0.45
        P-400,Wing nut M8,0.12
        P-500,"Wing nut, brass, M8",0.40

        """,
    )
    program = start("parts.csv", "100 SURE")
    press(program, "{down}{down}{right}y", "85 LIKELY")
    press(program, "n", "Every pair has been reviewed.")
    press(program, "s", "Saved 4 parts")
    expect quit(program) == 0
    expect text_of("reviews/parts/clean-1/catalog.csv") == """
      sku,description,price
      P-100,"Hex bolt, zinc, M8 x 40",0.28
      P-300,"Hex bolt, zinc, M10 x 40",0.45
      P-400,Wing nut M8,0.12
      P-500,"Wing nut, brass, M8",0.40

      """
    expect text_of("reviews/parts/clean-1/part-map.csv") == """
      old_part_number,surviving_part_number,outcome,original_line,clean_row
      P-100,P-100,survivor,2,2
      P-200,P-100,merged,3,2
      P-300,P-300,unchanged,4,3
      P-400,P-400,unchanged,5,4
      P-500,P-500,unchanged,6,5

      """
  })
}

test "the sample opens, and can be resumed" with scenarios {
  play(() => {
    program = start("--sample", "SURE")
    press(program, "y{control_c}", "")
    expect program.wait_for_exit(5s) == 130
    expect quit(start("--sample", "Resumed after 1 step")) == 0
  })
}

test "what can't be opened is refused with a reason" with scenarios {
  play(() => {
    write_file("ragged.csv", "sku,name\nA,bolt, hex\n")
    write_file("parts.csv", bolts)
    expect run_command("").exit_code == 2
    expect run_command("parts.csv --sample").exit_code == 2
    expect run_command("missing.csv").stderr.contains("no such file")
    expect run_command("parts.csv").stderr.contains("can't use the terminal")
    expect run_command("ragged.csv") == CommandResult {
      exit_code: 1,
      stderr: "partsreview: can't read ragged.csv: line 2 has 3 cells, but the heading row has 2\n",
    }
  })
}
