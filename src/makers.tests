import ./catalog

test "a slip in a maker's name is found, although most of the records share a part number" {
  rows = "P1,Relay,Bosch\nP1,Relay,Bosch\nP2,Relay,Bosch\nP3,Relay,Bosch\nP1,Relay,Busch\n"
  parts = catalog.parse("sku,name,Maker\n{rows}")
  profiles = List.filled_by(5, record => Profile(parts, record))
  expect Makers(profiles, [0, 1]).find_clash(profiles, [4]) is none

  makers = Makers(profiles, [0, 1, 2, 3])
  expect makers.samples == [0, 2]
  expect makers.find_clash(profiles, [4]) == MakerClash { pair: Pair.of(2, 4), difference: :makers }
}
