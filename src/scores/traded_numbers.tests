// Numbers that may have traded meanings, as in "1PH 3HP" and "3PH 1HP".
import ../catalog
import ../likeness { band }
import ../profile { Profile }
import ./helpers { Phrase, score_of }

// Ways to give two numbers their meanings. The word A names the number P, and B names Q.
const layouts = [
  "A P B Q", "B Q A P", "P A Q B", "Q B P A", "P A B Q", "Q B A P", "A P, Q B", "B Q, P A",
  "A P x Q B", "B Q x P A",
]

fn laid_out(layout: Str, names: (Str, Str), first: Str, second: Str) -> Text {
  layout.replace("P", first).replace("Q", second).replace("A", names.0).replace("B", names.1)
}

// Tries each layout against each, with the second record's numbers under each other's words.
fn expect_no_trade_is_sure(all: [Str], names: (Str, Str), numbers: [Str; 4], row: Str) {
  for one in all {
    for other in all {
      left = row.replace("_", laid_out(one, names, numbers[0], numbers[1]))
      right = row.replace("_", laid_out(other, names, numbers[2], numbers[3]))
      expect band(score_of(left, right, "name|description|mpn")) is not :sure
    }

    same = row.replace("_", laid_out(one, names, numbers[0], numbers[1]))
    expect band(score_of(same, same, "name|description|mpn")) is :sure
  }
}

test "numbers that have changed places are never sure" {
  (left, right) = each(
    ("MOTOR 1PH 3HP 230V", "MOTOR 3PH 1HP 230V"),
    ("Bushing bronze ID 10 length 12", "Bushing bronze ID 12 length 10"),
    ("Bushing bronze ID 10mm length 12mm", "Bushing bronze length 10mm ID 12mm"),
    ("Circuit breaker 2 pole 3A", "Circuit breaker 3 pole 2A"),
    ("Spur gear 12 teeth bore 20", "Spur gear 20 teeth bore 12"),
  )
  expect band(score_of(left, right)) is not :sure
}

test "a rewording that moves numbers along with their words is queued" {
  (left, right) = each(
    ("MOTOR 3PH 1HP 230V", "Motor 230V 1HP 3PH"),
    ("Bushing bronze ID 10 length 12", "Bronze bushing, length 12, ID 10"),
  )
  expect score_of(left, right) >= 50
}

test "sizes that their units tell apart may come in any order" {
  (left, right) = each(
    ("Fuse 5A 250V", "FUSE 250V 5A"),
    ("Fuse 5x20mm 5A 250V", "250V 5A fuse 5 x 20 mm"),
    ("Circuit breaker 2 pole 5A 250V", "Circuit breaker 2 pole 250V 5A"),
  )
  expect band(score_of(left, right)) is :sure
}

test "words may move if they can't have traded numbers" {
  (left, right) = each(
    ("Ball bearing 6204-2RS, sealed|", "Sealed ball bearing 6204 2RS|"),
    ("Bronze bushing ID 10 length 12|", "Bushing, bronze, ID 10mm, length 12mm|"),
    ("Ball bearing 6204 sealed|14", "Sealed ball bearing 6204|14 mm"),
    ("Hex bolt M8x40 8.8|40", "Bolt hex M8 8.8|40"),
  )
  expect band(score_of(left, right, "name|length")) is :sure
}

test "a typo or a unit doesn't hide numbers that traded meanings" {
  (left, right) = each(
    ("Kit 2 bolrs 4 wahsers", "Kit 2 washers 4 bolts"),
    ("Breaker circuits 2, 3A", "Breaker 2A, 3 circuits"),
    ("Pin Ø10 x 12", "Pin 10 x Ø12"),
  )
  expect band(score_of(left, right)) is :likely
}

test "numbers trade meanings even if only a small word or a sign gives them" {
  (left, right) = each(
    ("Plug brass type 2 size 3", "Plug brass size 2 type 3"),
    ("Carbon resistor 10 5%", "Carbon resistor 10% 5"),
  )
  expect band(score_of(left, right)) is :likely
}

test "no wording, unit or shared number makes a sure match of numbers that traded meanings" {
  names = each(("id", "length"), ("hub", "spline"), ("bolts", "nuts"), ("brass", "nylon"))
  numbers: [Str; 4] = each(
    ["10", "12", "12", "10"],
    ["10mm", "12mm", "12mm", "10mm"],
    ["10mm", "12", "12", "10mm"],
    ["10", "12", "12mm", "10mm"],
    ["10", "12V", "12", "10V"],
    ["M8", "M10", "M10", "M8"],
  )
  expect_no_trade_is_sure(layouts, names, numbers, "Spacer _||B7")
}

test "numbers that traded meanings aren't sure, even if the record repeats them or their words" {
  row = each("Spacer hub spline _||", "Spacer 10 x 12|_|", "Spacer 10|_|", "Spacer _|10 x 12|")
  expect_no_trade_is_sure(layouts, ("hub", "spline"), ["10", "12", "12", "10"], row)
}

// The same, with the words apart from the numbers. These need words that are listed as naming one.
const legends = ["A x B P x Q", "B x A Q x P", "P x Q (A/B)", "Q x P (B/A)"]

test "numbers that traded meanings aren't sure, even if their words stand apart from them" {
  names = each(("id", "od"), ("male", "female"), ("dia", "long"))
  expect_no_trade_is_sure(layouts[..] + legends[..], names, ["10", "12", "12", "10"], "Spacer _||")
}

test "numbers that traded meanings aren't sure, even if signs or uncounted words name them" {
  small_words = ["type", "size", "finish", "for", "with", "of", "dia"]
  for one in small_words {
    for other in small_words {
      if one == other { continue }
      expect_no_trade_is_sure(layouts, (one, other), ["10", "12", "12", "10"], "Spacer _||B7")
    }
  }

  marks = ["_", "_°", "_%", "#_", "Ø_", "_V"]
  for one in marks {
    for other in marks {
      left = "Spacer {one.replace("_", "10")} {other.replace("_", "12")}|B7"
      right = "Spacer {other.replace("_", "10")} {one.replace("_", "12")}|B7"
      expect (band(score_of(left, right, "name|mpn")) is :sure) == (one == other)
    }
  }
}

// The claims about traded numbers start from a record's wording, so they rest on this.
test "a record's wording has its words and sizes as they were written" (
  name: List<Phrase>,
  length: List<Phrase>,
) {
  (first, second) =
    (name.map(phrase => phrase.text).join("; "), length.map(phrase => phrase.text).join("; "))
  record = Profile(catalog.parse("sku|name|length\n1|ID 3; SHCS; {first}|{second}; 5\n"), 0)
  (word_spans, size_spans) =
    (record.wording.words.map(word => word.span), record.wording.sizes.map(size => size.span))
  expect [word_spans, size_spans].all(
    spans => spans.map(span => (span.column, span.start)).is_sorted()
  )
  expect record.words.all(word => record.wording.words.has(word))
  expect size_spans.size
    == 2 + (name + length).count(phrase => phrase.text.bytes.any(byte => byte.is_digit()))
}
