// The tests in this folder run the real main on a simulated machine, with a file for each subject.
import extra/tui
import server/scenarios { HostProcess, becomes_true, read_file, start_command }
import ../keyboard { control_c, down, enter, escape, home, left, right }
import ../main

pub const bolts = "sku,name\nA,BLT HX M8x40\nB,Hex bolt M8 x 40\nC,Nut hex M8\nD,Hex nut M8\n"

pub const two_pairs =
  "sku,description\nA,Hex nut M8 zinc\nB,NUT HEX M8 ZN\nD,Ball bearing 6204\nE,BRG BALL 6204\n"

pub const earlier_catalog =
  "sku,name,Thread Size\nA,Hex bolt zinc,M8\nB,Hex bolt zinc,M10\nC,Shim steel 1/2,\n"
    + "D,Shim steel 0.5mm,\nE,Washer flat #10,\nF,Washer flat 10mm,\n"

// This was saved when all three of the pairs were sure matches.
pub const earlier_review = `{"catalog_sha256":"83dadec6aeaf03441c3114405be17639a04099a661ae46ee1c362e41ce5674ef","steps":[{"decide":{"pair":{"first":0,"second":1},"verdict":"different","at":"2027-01-06T06:27:25.637629Z","picks":[],"withdrawn":[]}},{"decide":{"pair":{"first":2,"second":3},"verdict":"same","at":"2027-01-06T06:27:25.638437Z","picks":[],"withdrawn":[]}},{"decide":{"pair":{"first":4,"second":5},"verdict":"later","at":"2027-01-06T06:27:25.639179Z","picks":[],"withdrawn":[]}}]}`

// Each test calls this with its steps, and starts the program itself.
pub fn play(scene: fn()) { scenarios.run(main.main, autostart: false, scene) }

pub fn screen(program: HostProcess) -> Text {
  var pane = tui.Pane.new(80, 24, 0)
  _ = pane.push(program.terminal_output().bytes)
  pane.frame(0).text()
}

pub fn expect_shown(program: HostProcess, texts: [Str]) {
  for text in texts { expect screen(program).contains(text) }
}

// Types the keys, and waits for the screen to show the text.
pub fn press(program: HostProcess, keys: Str, expected: Str) {
  program.type_text(keys)
  expect becomes_true(5s, () => screen(program).contains(expected))
}

pub fn type_slowly(program: HostProcess, keys: Str) {
  program.type_text(keys)
  scenarios.wait(200ms)
}

pub fn start(arguments: Str, expected: Str) -> HostProcess {
  program = start_command(arguments, has_terminal: true)
  press(program, "", expected)
  program
}

pub fn quit(program: HostProcess) -> Int? {
  program.type_text("q")
  program.wait_for_exit(5s)
}

pub type Stop = control_c | kill | term | power_cut

pub fn halt(program: HostProcess, stop: Stop) {
  match stop {
    :control_c => program.type_text(control_c)
    :kill => program.signal(:kill)
    :term => program.signal(:term)
    :power_cut => scenarios.power_loss()
  }

  _ = program.wait_for_exit(10s)
}

// Some of these are several keys, so that a short run can reach a cluster or a conflict.
pub table Press   | keys: Str {
  accept          | "y"
  reject          | "n"
  postpone        | "p"
  accept_sure     | "a"
  undo            | "u"
  down            | down
  left            | left
  right           | right
  enter           | enter
  escape          | escape
  reopen          | "l{home}{enter}"
  open_next       | "l{down}{enter}"
  open_cluster    | "c{enter}"
  take_back_first | "{home}{enter}"
  contradict      | "nyyy"
}

pub type Presses = List<Press> where it.size <= 20

pub fn text_of(path: Str) -> Text { read_file(path) else panic("it was saved") }

// A clean copy's catalog and map.
fn clean_copy_in(folder: Str, number: Int) -> List<Text> {
  ["catalog.csv", "part-map.csv"].map(name => text_of("{folder}/clean-{number}/{name}"))
}

// The pairs with their answers and scores, and the clean catalog and map that would be saved.
pub fn state_of(program: HostProcess, folder: Str, copy_number: Int = 1) -> List<Text> {
  type_slowly(program, escape)  // This leaves a conflict.
  type_slowly(program, escape)  // And this a cluster, whose list has only its own pairs.
  press(program, "l{home}s", "Saved")
  screen(program).lines().first_items(8).map(line => copy line) + clean_copy_in(folder, copy_number)
}

// Opens parts.csv, types the keys, and saves the clean copy that has this number. Returns its
// catalog and its map.
pub fn save_sitting(options: Str, keys: Str, number: Int) -> List<Text> {
  program = start("parts.csv {options}", "to review")
  press(program, "{keys}s", "Saved")
  expect quit(program) == 0
  clean_copy_in("reviews/parts", number)
}
