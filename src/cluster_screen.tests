import ./keyboard { down, enter, left, right }
import ./view { nuts, screen_after }

test "a large cluster shows each value once, and the arrows change which survives" {
  text = "sku,name,unit\n" + "X,Wing nut M8,each\n".repeat(39) + "Y,Wing nut M8,box\n"
  merged = "y".repeat(39)
  expect screen_after(text, "{merged}c").contains("40 records X  Wing nut M8")

  opened = "{merged}c{enter}{down}{down}"
  expect screen_after(text, opened).contains("39× X, X")
  expect screen_after(text, "{opened}{each(left, right)}").contains("● box")
  expect screen_after(text, "{opened}{right}u").contains("● each")
}

test "a record is split off from a cluster's own pairs" {
  text = "{nuts}D,Valve 1 in\nE,Valve 1 in\n"
  expect screen_after(text, "yyyc{enter}l").contains("3 pairs")
  expect screen_after(text, "yyyc{enter}l{enter}n").contains("5 records → 3 parts")
}
