fn roles(text: Str, headings: Headings = Headings {}) -> List<Role> {
  parse(text, headings).columns.map(column => column.role)
}

test "columns are recognized by their headings" {
  expect roles("ID,Part No.,Description,Length (mm),Mfr,MPN,Price\n")
    == [:other, :part_number, :description, :detail, :maker, :maker_number, :other]
}

test "a heading's unit in brackets and its trailing unit are read in different ways" {
  (heading, in_brackets, trailing) = each(
    ("Length (MM)", "mm", "mm"),
    ("Rating (A) max", "a", "max"),
    ("Length (in.)", "in.", "in"),
    ("Value (µF)", "µf", "uf"),
    ("Length [in]", "", "in"),
    ("Length_mm", "", "mm"),
    ("Length in", "", ""),
  )
  column = Column.new(heading)
  expect column.unit_in_brackets == in_brackets and column.trailing_unit == trailing
}

test "the clerk can name the columns" {
  headings = Headings { part_number: "teil", descriptions: ["Text", "Größe"] }
  expect roles("Teil;Text;Größe;Preis\n", headings)
    == [:part_number, :description, :description, :other]
  expect roles("sku,name\n", headings) fails :no_such_column("teil")
}

// The columns' roles after one sitting for each command.
fn roles_after(text: Str, commands: [Headings]) -> List<Role> {
  sheet = read_sheet(text)
  var naming = Naming {}
  for command in commands { naming = sheet.name_columns(command, naming) }
  Catalog(sheet, naming).columns.map(column => column.role)
}

test "a later naming adds to an earlier one, and wins a clash however the heading is typed" {
  first = Headings { part_number: "Teil", descriptions: ["Text"] }
  (later, expected): (Headings, [Role; 4]) = each(
    (Headings { descriptions: ["Art"] }, [:other, :part_number, :description, :description]),
    (Headings { part_number: "Art" }, [:other, :other, :description, :part_number]),
    (Headings { descriptions: ["TEIL"] }, [:part_number, :description, :description, :other]),
    (
      Headings { part_number: "text", descriptions: ["teil"] },
      [:other, :description, :part_number, :other],
    ),
  )
  expect roles_after("ID,Teil,Text,Art\n", [first, later, Headings {}]) == expected
}

test "a later naming can't leave a review without part numbers or a description" {
  first = Headings { part_number: "ID", descriptions: ["Text"] }
  expect roles_after("ID,Text\n", [first, Headings { descriptions: ["ID"] }]) fails :no_part_number
  expect roles_after("ID,Text\n", [first, Headings { part_number: "Text" }]) fails :no_description
}

test "a column can be set aside once another does its job, and be named again later" {
  text = "sku,ID,Name,Text\n"
  first = Headings { part_number: "ID", descriptions: ["Text"], others: ["sku", "Name"] }
  expect roles_after(text, [first]) == [:other, :part_number, :other, :description]
  expect roles_after(text, [first, Headings { part_number: "sku" }])
    == [:part_number, :other, :other, :description]
  expect roles_after(text, [first, Headings { others: ["id"] }]) fails :other_has_part_numbers("ID")
  expect roles_after(text, [first, Headings { others: ["Text"] }]) fails :other_is_last_description(
    "Text"
  )
}

test "a record keeps its line and its exact cells" {
  parts = parse("sku,name\n\nA1,\"two\nlines\"\nA1, 1/2\" pipe\n")
  expect parts.records == [
    Record { line: 3, cells: ["A1", "two\nlines"] },
    Record { line: 5, cells: ["A1", " 1/2\" pipe"] },
  ]
}

test "a file that can't be trusted is refused" {
  expect parse("") fails :empty
  expect parse([0xff, 0xfe]) fails :not_utf8
  expect parse("sku,name\nA1,bolt, hex\n") fails :wrong_cell_count(2, 3, 2)
  expect parse("sku,name\nA1,\"bolt\n") fails :malformed(_)
  expect parse("a,name\n") fails :no_part_number
  expect parse("sku,b\n") fails :no_description
}

test "a copy is written as the original was" {
  text = each("sku,name\nA1,\"a, b\"\n", "\u{feff}sku;name\r\nA1;=1,5\r\n", "sku\tname\n007\tx\n")
  parts = parse(text)
  names = parts.columns.map(column => column.name)
  expect parts.dialect.write([names, parts.records[0].cells]) == text
}

test "a copy keeps the separator and the line endings, whatever the cells and headings hold" {
  (mark, separator) = (each("", "\u{feff}"), each(",", ";", "\t", "|"))
  ending = each("\n", "\r\n", "\r")
  awkward = each("bin", "bin\nno.", "bin\r\nno.", "bin\rno.", "1/2\" bin\n")
  cell = if awkward == "bin" { copy awkward } else { "\"{awkward.replace(`"`, `""`)}\"" }
  rows: List<List<Text>> = [[cell, "sku", "name"], [cell, "", cell]]
  text = mark + rows.map(row => row.join(separator) + ending).join("")
  parts = parse(text)
  expect parts.records.map(record => record.cells) == [[awkward, "", awkward]]
  expect parts.dialect.write([parts.columns.map(column => column.name), parts.records[0].cells])
    == text
}

test "blank lines before the headings, or no line ending at all, don't confuse the copy" {
  (text, expected) = each(
    ("\r\n\"a\nb\",sku,name\r\n", LineEnding.crlf),
    ("sku,name\r\r\n", LineEnding.crlf),
    ("sku,name,\"a\rb\"", LineEnding.lf),
  )
  expect parse(text).dialect.line_ending == expected
}

test "any cells survive being written and read" (number: Text, description: Text) {
  cells: List<Text> = [number, description]
  text = parse("sku,name\n").dialect.write([["sku", "name"], cells])
  expect parse(text).records.map(record => record.cells) == [cells]
}

test "any bytes are read or refused" (contents: List<u8>) {
  parts = parse(concat(["sku,name\n", contents])) catch _ { return }
  expect parts.records.all(record => record.cells.size == parts.columns.size)
}

test "what's in a cell doesn't change the separator" {
  expect parse("sku,name\n,\";\n;\n;a\"\n").records[0].cells == ["", ";\n;\n;a"]
  expect parse("\"Part\nnumber\";name\nA;b, c, d\n").dialect.separator == ';'
}
