// --number, --description and --other.
import server/scenarios { read_file, run_command, start_command, write_file }
import ./helpers { Stop, bolts, halt, play, press, quit, save_sitting, screen, start, state_of }

const teile =
  "ID,Teil,Name,Text\n1,A,Bolt,BOLT HEX M8x40 ZN\n2,B,Bolt,\"Hex bolt, zinc, M8 x 40\"\n"

const valued =
  "sku,description,Value\nA,BOLT HEX M8x40 ZN,120.50\nB,\"Hex bolt, zinc, M8 x 40\",36.00\n"

test "a review remembers the columns that were named, and a newer naming wins" with scenarios {
  play(() => {
    write_file("parts.csv", teile)
    first = save_sitting("--number Teil --description Text", "y", 1)
    expect first[1].contains("\nB,A,merged")
    expect save_sitting("", "", 2) == first

    renamed = save_sitting("--number ID", "", 3)
    expect renamed[1].contains("\n2,1,merged") and renamed[0].contains("Hex bolt, zinc, M8 x 40")
    expect save_sitting("", "", 4) == renamed
  })
}

// Each column gives other scores, survivors or part numbers when it's named.
const stock =
  "ID,Teil,Name,Text,Value\n1,A,Hex bolt,ZN,9\n22,Bb,Bolt hex,zinc M8,10\n3,C,Nut,M8,9\n"

table Heading | text: Str {
  id          | "ID"
  teil        | "Teil"
  title       | "Name"
  wording     | "Text"
  value       | "Value"
}

type Flag = number | description | other
type Command = List<(Flag, Heading)> where it.size <= 2
type Commands = List<Command> where 1 <= it.size <= 4

test "however columns were named, resuming with none gives the same scores, catalog and map" (
  commands: Commands,
  stop: Stop,
) with scenarios {
  set_time_limit(120s)
  play(() => {
    write_file("parts.csv", stock)
    plain = "parts.csv --min-score 0 --folder work"
    var copies = 0
    for command in commands {
      before = read_file("work/review.json")
      options = command.map(((flag, heading)) => " --{flag.name} {heading.text}").join("")
      named = start_command("{plain}{options}", has_terminal: true)
      if named.wait_for_exit(1s) is some(code) {
        expect code is 1 | 2 and read_file("work/review.json") == before
        continue
      }

      // Later sittings change nothing but the columns.
      if copies == 0 { press(named, "y", "Accepted") }
      expected = state_of(named, "work", copies + 1)
      halt(named, stop)
      resumed = start(plain, "to review")
      expect state_of(resumed, "work", copies + 2) == expected
      expect quit(resumed) == 0
      copies += 2
    }
  })
}

test "columns are remembered before any answer, even if no heading is recognized" with scenarios {
  play(() => {
    write_file("parts.csv", bolts.replace("sku,name", "Teil,Text"))
    halt(start("parts.csv --number Teil --description Text", "2 to review"), each(Stop.all))
    expect quit(start("parts.csv", "2 to review")) == 0
  })
}

test "the clerk is told if naming a description moves the part numbers" with scenarios {
  play(() => {
    write_file("parts.csv", teile)
    _ = save_sitting("--number Teil", "y", 1)
    expect quit(start("parts.csv --description Teil", "part numbers are now those under ID")) == 0
  })
}

test "--other keeps a column of money from hiding a duplicate, and is remembered" with scenarios {
  play(() => {
    write_file("parts.csv", valued)
    for (options, expected) in [
      ("--min-score 0", "45 DOUBTFUL"),
      ("--other Value", "100 SURE"),
      ("", "100 SURE"),
      ("--description value", "No likely duplicates"),
      ("", "No likely duplicates"),
      ("--other VALUE", "100 SURE"),
      ("", "100 SURE"),
    ] {
      expect quit(start("parts.csv {options}", expected)) == 0
    }
  })
}

const compared = ["Title", "Value", "Thread", "Width", "Length (mm)", "Material", "Brand", "MPN"]
const compared_cells = ["", "40", "4 cm", "120.50", "M8", "M10", "brass", "nylon"]

test "with --other, any column that's compared scores as one that isn't recognized" (drawn: [u8; 3])
    with scenarios {
  set_time_limit(120s)
  play(() => {
    heading = compared[drawn[0] % compared.size]
    rows =
      drawn[1..].map(at => ",Hex bolt zinc,{compared_cells[at % compared_cells.size]}\n").join("")
    write_file("named.csv", "sku,name,{heading}\n{rows}")
    write_file("unknown.csv", "sku,name,Our {heading}\n{rows}")
    named = start("named.csv --other {heading.replace(" ", "")}", "1 to review")
    unknown = start("unknown.csv", "1 to review")
    expect screen(named).lines()[1] == screen(unknown).lines()[1]
  })
}

test "an --other that's refused changes nothing, and makes no folder" with scenarios {
  play(() => {
    (options, reason) = each(
      ("--other Nope", "no column called Nope"),
      ("--other sku", "sku, which has the part numbers"),
      ("--other Value --number Value", "Value, which has the part numbers"),
      ("--other description", "the last column that describes the parts"),
      ("--other Value --other description", "the last column that describes the parts"),
      ("--other Value --description Value", "both name Value"),
    )
    write_file("parts.csv", valued)
    is_resumed = each(false, true)
    if is_resumed { _ = save_sitting("--min-score 0", "y", 1) }
    before = read_file("reviews/parts/review.json")
    refused = run_command("parts.csv {options}")
    expect refused.exit_code == 1 and refused.stderr.contains(reason)
    expect read_file("reviews/parts/review.json") == before
    expect run_command("--sample --other Nope").exit_code == 1

    // Opening the folder as a catalog tells whether it's there.
    expect is_resumed or run_command("reviews").stderr.contains("no such file or folder")
  })
}

test "threads still cast doubt under --other" with scenarios {
  play(() => {
    write_file("parts.csv", "sku,name,Thread\nA,Hex bolt zinc,M8\nB,Hex bolt zinc,M10\n")
    expect quit(start("parts.csv --other Thread", "85 LIKELY")) == 0
  })
}
