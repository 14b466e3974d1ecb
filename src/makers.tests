import ./fixtures { profiles_of }

test "a slip in a maker's name is found, although most of the records share a part number" {
  rows = "P1,Relay,Bosch\nP1,Relay,Bosch\nP2,Relay,Bosch\nP3,Relay,Bosch\nP1,Relay,Busch\n"
  profiles = profiles_of("sku,name,Maker\n{rows}")
  expect Makers(profiles, [0, 1]).find_clash(profiles, [4]) is none

  makers = Makers(profiles, [0, 1, 2, 3])
  expect makers.samples == [0, 2]
  expect makers.find_clash(profiles, [4]) == MakerClash { pair: Pair.of(2, 4), difference: :makers }
}
