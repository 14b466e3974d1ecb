import ./catalog { Headings }

// Each file is written on one line, with a / between its rows.
fn parsed(rows: Str, named: Headings = Headings {}) -> Catalog {
  catalog.parse(rows.replace("/", "\n"), named)
}

// Where each earlier record is now. A * marks one that has changed, and a - one that isn't found.
fn traced(earlier: Str, newer: Str) -> Text {
  found = Matching(parsed(earlier), parsed(newer))
  List
    .filled_by(found.records.size, from => match found.records[from] {
      some(to) => "{to}{if found.changes[from].is_empty() { "" } else { "*" }}"
      none => "-"
    })
    .join(" ")
}

test "columns are matched by heading, equal ones first and repeated ones in order" {
  expect match_columns(["sku", "Name", "bin"], ["NAME", "price", "S.K.U."]) == [2, 0, none]
  expect match_columns(["note", "Note"], ["Note", "NOTE"]) == [1, 0]
  expect match_columns(["a", "a", "a"], ["a", "b", "a"]) == [0, 2, none]
  expect match_columns(["Length (mm)", "#", ""], ["Length (in)", "%", ""]) == [none, none, 2]
}

test "namings carry over where their headings remain" {
  sheet = catalog.read_sheet("Teil,Text,Art,Value,Brand\n")
  naming = Naming { part_number: 0, descriptions: [1, 2], others: [3, 4] }
  earlier = Catalog(sheet, naming)
  expect carry_naming(naming, earlier, catalog.read_sheet("Value,Art,Teil\n"))
    == Naming { part_number: 2, descriptions: [1], others: [0] }
  expect carry_naming(naming, earlier, catalog.read_sheet("sku,name\n")) == Naming {}
}

test "a record is found by its exact part number, under whichever heading" {
  expect traced("sku,name/A,nut/B,nut/C,nut/D,nut", "name,sku/nut,D/nut,b/nut,C /pin,A")
    == "3* - - 0"
  expect traced("sku,name/HB-M8,bolt", "Part No,name/HB-M8,bolt") == "0"
}

test "a blank or shared number needs just one record in each file with the same compared cells" {
  number = each("", "\u{a0}", "X")
  (earlier, newer, expected) = each(
    ("_,nut,1/_,pin,2", "_,pin,3/_,nut,4", "1 0"),
    ("_,nut,1", "_,pin,1/_,nut,1", "1"),
    ("_,nut,1/_,pin,1", "_,pin,1", "- 0"),
    ("_,nut,1/_,pin,1", "_,Pin,1", "- -"),
    ("_,nut,1", "_,nut,1/_,nut,2", "-"),
    ("_,nut,1/_,nut,2", "_,nut,1", "- -"),
    ("_,nut,M8/_,pin,", "_,nut,M10/_,pin,", "0* 1"),
  )
  expect traced(
    "sku,name,bin/{earlier.replace("_", number)}",
    "sku,name,bin/{newer.replace("_", number)}",
  ) == expected
  expect traced("sku,name/{number},nut", "sku,name/{number},pin")
    == if number == "X" { "0*" } else { "-" }
}

test "any difference in a compared column is a change, and a missing column is blank" {
  heading = each("Title", "Finish", "Brand", "MPN")
  had = "sku,name,{heading}/A,nut,zinc/B,nut,/C,nut, "
  expect traced(had, had) == "0 1 2"
  expect traced(had, had.replace("zinc", each("Zinc", "zinc ", ""))) == "0* 1 2"
  expect traced(had, "sku,name/A,nut/B,nut/C,nut") == "0* 1 2"
  expect traced("sku,name/A,nut/B,nut/C,nut", had) == "0* 1 2"
}

test "a column counts if either review compares it" {
  named = Headings { descriptions: ["Text"] }
  (before, after) = each((named, Headings {}), (Headings {}, named))
  found =
    Matching(parsed("sku,name,Text/A,nut,red", before), parsed("sku,name,Text/A,nut,blue", after))
  expect found.changes[0] == [Change { record: 0, heading: "Text", was: "red", now: "blue" }]
}

test "any other cell changes a record only by its threads and sizes with units" {
  (heading, one, other, expected) = each(
    ("price", "0.10", "0.15", "0"),
    ("Notes", "M8 in stock", "sold out M8", "0"),
    ("Notes", "40 mm", "4 cm", "0"),
    ("Notes", "5% off", "10% off", "0"),
    ("Notes", "M8", "M10", "0*"),
    ("Notes", "", "M10", "0*"),
    ("Notes", "M8", "M8x1", "0*"),
    ("Notes", "#10-32", "#10-24", "0*"),
    ("Notes", "10 x 20 mm", "20 x 10 mm", "0*"),
    ("Length mm", "40", "60", "0*"),
    ("Length mm", "40", "40.0", "0"),
  )
  (was, now) = each((one, other), (other, one))
  expect traced("sku,name,{heading}/A,nut,{was}", "sku,name,{heading}/A,nut,{now}") == expected
}

test "a heading's new unit changes the cells under it" {
  (was, now) =
    each(("Length (mm)", "Length (in)"), ("Length (\")", "Length (')"), ("Shunt mΩ", "Shunt MΩ"))
  expect traced("sku,name,{was}/A,rod,40/B,rod,", "sku,name,{now}/A,rod,40/B,rod,") == "0* 1"
}
