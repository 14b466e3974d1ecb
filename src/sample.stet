// A messy, made-up catalog to practice on. It's the same every time.
import csv
import random

// Three ways that people write one kind of part, with a # where its size goes.
data Family { wordings: [Str; 3], sizes: Str, maker: Str, cents: Int }

const families = [
  Family {
    wordings: ["Hex bolt, zinc, #", "BOLT HEX # ZN", "# hexagon bolt zinc plated"],
    sizes: "M6 x 20;M6 x 30;M8 x 25;M8 x 40;M10 x 40;M10 x 50;M12 x 60",
    maker: "Norfast",
    cents: 18,
  },
  Family {
    wordings: [
      "Socket head cap screw, stainless steel, #",
      "SHCS # SS",
      "Cap screw skt hd # stainless",
    ],
    sizes: "M4 x 12;M5 x 16;M6 x 20;M8 x 30",
    maker: "Norfast",
    cents: 31,
  },
  Family {
    wordings: ["Hex nut, zinc, #", "NUT HX # ZP", "Zinc plated hexagon nuts #"],
    sizes: "M6;M8;M10;M12",
    maker: "Boltworks",
    cents: 6,
  },
  Family {
    wordings: ["Lock washer, stainless, #", "WSHR LK # SS", "Lockwasher # inox"],
    sizes: "M6;M8;M10",
    maker: "Boltworks",
    cents: 4,
  },
  Family {
    wordings: ["Ball bearing #, sealed", "BRG BALL # SEALED", "Sealed ball bearing #"],
    sizes: "6004-2RS;6204-2RS;6205-2RS;6305-2RS",
    maker: "Rolltec",
    cents: 640,
  },
  Family {
    wordings: ["O-ring, nitrile, # mm", "ORING # NBR", "O ring # buna"],
    sizes: "12 x 2;20 x 3;32 x 3.5",
    maker: "Sealwell",
    cents: 22,
  },
  Family {
    wordings: ["Ball valve, brass, # in", "VLV BALL #\" BRS", "Brass ball valve # inch"],
    sizes: "3/8;1/2;3/4;1 1/2",
    maker: "Aquaflow",
    cents: 1150,
  },
  Family {
    wordings: ["Cable tie, nylon, black, # mm", "TIE CBL #MM NYL BLK", "Black nylon cable ties #"],
    sizes: "100 x 2.5;200 x 4.8;300 x 4.8",
    maker: "Voltline",
    cents: 5,
  },
  Family {
    wordings: ["Ceramic capacitor #", "CAP CER #", "Capacitor, ceramic, #"],
    sizes: "10 nF 50 V;100 nF 50 V;100 nF 100 V",
    maker: "Voltline",
    cents: 9,
  },
  Family {
    wordings: ["Hydraulic hose assembly #", "HOSE ASSY HYD #", "Hyd. hose assembly, #"],
    sizes: "1/2 in x 2 m;1/2 in x 3 m",
    maker: "Aquaflow",
    cents: 2890,
  },
]

// `part` says which real part a row is, for the tests of the ranking.
pub data Row {
  part: Text,
  description: Text,
  maker: Text = "",
  maker_number: Text = "",
  cents: Int,
}

// The cases that take some thought.
const traps = [
  // The row with no material resembles both of the others, which aren't the same part.
  Row { part: "brass wing nut", description: "Wing nut, brass, M8", cents: 42 },
  Row { part: "brass wing nut", description: "NUT WING M8", cents: 40 },
  Row { part: "nylon wing nut", description: "Wing nut, nylon, M8", cents: 15 },
  // So does the row with no thread, and one of the others has the wrong maker's number.
  Row {
    part: "M8 eye bolt",
    description: "Lifting eye bolt, galvanized, M8",
    maker: "Norfast",
    maker_number: "EB-800",
    cents: 210,
  },
  Row { part: "M8 eye bolt", description: "BOLT EYE LIFTING GALV", maker: "Norfast", cents: 215 },
  Row {
    part: "M10 eye bolt",
    description: "Lifting eye bolt, galvanized, M10",
    maker: "Norfast",
    maker_number: "EB-800",
    cents: 260,
  },
  Row { part: "left hinge", description: "Door hinge, steel, 80 mm, left hand", cents: 380 },
  Row { part: "right hinge", description: "HINGE DOOR 80MM STL RH", cents: 380 },
  Row { part: "tube", description: "Copper tube 1/2\" x 3 m", maker: "Aquaflow", cents: 1420 },
  Row { part: "tube", description: "TUBE CU 12.7MM X 3000MM", cents: 1390 },
]

// Swaps two letters in the middle of the longest word.
fn with_typo(text: Str) -> Text {
  word = text.words().list().max_by(each_word => each_word.size) else return text
  if word.size < 6 or not word.bytes.all(byte => byte.is_letter()) { return text }
  text.replace(word, "{word[..2]}{word[3..4]}{word[2..3]}{word[4..]}")
}

fn describe(family: Family, size: Str, entry: Size, edit rng: random.Rng) -> Text {
  style = entry % 3
  written = if style == 1 {
    size.replace(" x ", "x").replace(" nF", "NF").replace(" V", "V")
  } else {
    copy size
  }

  description = family.wordings[style].replace("#", written)
  if entry > 0 and rng.chance(0.4) { with_typo(description) } else { description }
}

pub fn rows() -> List<Row> {
  var rng = random.new(7), all = copy traps[..]
  for kind, family in families {
    for step, size in family.sizes.split(';').list() {
      // Every site has entered the commonest bolt for itself, which makes one large cluster.
      entries = if size == "M8 x 40" { 9 } else { rng.between(1, 3) }
      for entry in 0..entries {
        has_maker = rng.chance(0.6)
        all.push(Row {
          part: "{kind} {size}",
          description: describe(family, size, entry, edit rng),
          maker: if not has_maker {
            ""
          } else if entry == 1 {
            family.maker.upper_ascii()
          } else {
            family.maker
          },
          maker_number: if has_maker and rng.chance(0.6) {
            "{family.maker[..1]}{kind + 1}-{110 + step * 10}"
          } else {
            ""
          },
          cents: family.cents * (10 + 2 * step + rng.below(2)) / 10,
        })
      }
    }
  }

  rng.shuffle(edit all)
  all
}

pub fn text() -> Text {
  var rng = random.new(11), writer = csv.Writer.for_programs(',', line_ending: :lf)
  writer.write_row(["Part number", "Description", "Manufacturer", "MPN", "Unit", "Price", "Bin"])
  for at, row in rows() {
    writer.write_row([
      "P-{1001 + at}",
      row.description,
      row.maker,
      row.maker_number,
      if rng.chance(0.7) { "each" } else { "EA" },
      "{row.cents / 100}.{(row.cents % 100).zero_pad(2)}",
      if rng.chance(0.6) { "B{rng.between(10, 48)}" } else { "" },
    ])
  }

  writer.take_text()
}
