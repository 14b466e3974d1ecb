import ./fixtures { profiles_of }

const numbers = ["A", "HB-M8", "HB-M10", "M3", ""]
const items = ["Bolt", "BLT", "Screw", "Hex bolt", "Bolt lockwasher", "Bolt lock washer", ""]
const materials = ["", "", "brass", "nylon", "brsas nylon", "brass nylon", "zinc"]
const sizes = ["", "", "M8", "M10", "M8/M10", "M8x40", "40", "40 mm", "4 cm", "8.8 M 8"]
const widths = ["", "", "", "40", "20 mm"]
const notes = ["", "", "M8", "for M8", "M10", "ID 10mm OD 12mm", "OD 10mm ID 12mm", "10mm"]

// A record that differs from the one before it in a choice or two, so that many are alike.
type Edits = List<(u8, u8)> where it.size <= 2
type Records = List<Edits> where 2 <= it.size <= 12

fn catalog_text(start: [u8; 6], records: Records) -> Text {
  var text = "sku,name,Width,Notes\n", choices = start
  for edits in records {
    for (at, choice) in edits { choices[at % 6] = choice }
    text.add("{numbers[choices[0] % numbers.size]},{items[choices[1] % items.size]} ")
    text.add("{materials[choices[2] % materials.size]} {sizes[choices[3] % sizes.size]},")
    text.add("{widths[choices[4] % widths.size]},{notes[choices[5] % notes.size]}\n")
  }

  text
}

fn compare_all(profiles: [Profile], left: [Size], right: [Size], except: Pair) -> Pair? {
  for a in left {
    for b in right {
      if evidence.is_mismatch(profiles[a], profiles[b]) and Pair.of(a, b) != except {
        return Pair.of(a, b)
      }
    }
  }

  none
}

test "outlines find the mismatch that comparing every pair would" (
  start: [u8; 6],
  records: Records,
) {
  profiles = profiles_of(catalog_text(start, records))
  all: List<Size> = List.filled_by(profiles.size, record => record)
  for split in 1..all.size {
    (left, right, except) = (all[..split], all[split..], Pair.of(0, split))
    expect Outlines(profiles, right).find_mismatch(profiles, left, except)
      == compare_all(profiles, left, right, except)
  }
}

test "records that differ only in their wording are one group" {
  profiles =
    profiles_of("sku,name,Notes\nA,Hex bolt M8 zinc,5 kg box\nB,BOLT HX M8 ZN spare,sack of 5 kg\n")
  expect Outlines(profiles, [0, 1]).groups.size == 1
}
