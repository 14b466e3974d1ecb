import ./fixtures { decide }
import ./review { Inheritance, Step }

const bolts = "sku,name,bin\n,BLT M8, \nB,\"Hex bolt, M8\",7\nC,Nut,1\nD,Bolt M8,12\n"

fn rows_after(take steps: List<Step>) -> List<Text> {
  parts = catalog.parse(bolts)
  clusters(parts, Review(4, steps)).map(cluster => {
    List.filled_by(3, column => copy cluster.value(parts, column)).join("|")
  })
}

test "the longest description and the earliest values survive" {
  expect rows_after([decide(0, 1, :same), decide(1, 3, :same)]) == ["B|Hex bolt, M8|7", "C|Nut|1"]
}

test "an accent doesn't make a description longer" {
  parts = catalog.parse("sku,name\nA,Écrou à œil\nB,Ecrou a oeil\n")
  expect source(parts, [0, 1], [], 1, Set()) == 1
}

test "the latest pick wins, even of a blank, and outlasts a later merge" {
  steps: List<Step> = [
    decide(0, 3, :same, [Pick { column: 1, record: 0 }, Pick { column: 2, record: 3 }]),
    :pick(Pick { column: 2, record: 0 }),
    decide(1, 3, :same),
  ]
  expect rows_after(steps) == ["B|BLT M8| ", "C|Nut|1"]
}

test "a pick on a postponed pair doesn't count" {
  steps: List<Step> = [decide(1, 3, :same), decide(2, 3, :later, [Pick { column: 2, record: 3 }])]
  expect rows_after(steps)[1] == "B|Hex bolt, M8|7"
}

test "a record that leaves a cluster takes its values with it" {
  steps: List<Step> = [
    decide(1, 3, :same, [Pick { column: 2, record: 3 }]),
    decide(1, 3, :different),
  ]
  expect rows_after(steps) == rows_after([])
}

test "a cell of only no-break or wide spaces is blank" {
  space = each("\u{a0}", "\u{3000}")
  parts = catalog.parse("sku,name,bin\n{space},Nut{space}{space},{space}\nB,Nut.,7\n")
  expect Cluster(parts, [0, 1], [], Set()).cells(parts) == ["B", "Nut.", "7"]
}

test "no cell that the screen calls blank survives in place of a value" {
  space = each("\u{200b}", " \u{feff} ", "\u{2060}\u{2060}")
  parts = catalog.parse("sku,name\n{space},{space}\nB,C\n{space},{space}\n")
  expect Cluster(parts, [0, 1, 2], [], Set()).cells(parts) == ["B", "C"]
}

fn merged_row(survivors: [Size], take picks: List<Pick> = []) -> Text {
  parts = catalog.parse(bolts)
  decisions = Review(4, [decide(0, 1, :same), decide(1, 3, :same, picks)], Inheritance {
    survivors: Set.of(survivors),
  })

  clusters(parts, decisions)[0].cells(parts).join("|")
}

test "the earliest part number that survived before is preferred, unless one is picked" {
  expect merged_row([3]) == "D|Hex bolt, M8|7"
  expect merged_row([3, 1]) == "B|Hex bolt, M8|7"
  expect merged_row([0, 2, 3]) == "D|Hex bolt, M8|7"
  expect merged_row([3], [Pick { column: 0, record: 1 }]) == "B|Hex bolt, M8|7"
}
