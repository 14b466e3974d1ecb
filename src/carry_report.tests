import ./fixtures { decide }
import ./review { Review }

test "each answer that isn't carried has a line, with its earlier records and the reason" {
  parts = catalog.parse("sku,name\nA,nut\nB,nut\nC,nut\n,nut\nE,nut\n")
  newer = catalog.parse("sku,name\nE,nut\nB,\"wing\nnut\"\nA,nut\n,pin\n")
  earlier = Review(5, [
    decide(0, 1, :same),
    decide(0, 2, :different),
    decide(2, 3, :later),
    decide(1, 4, :different),
  ])
  found = Matching(parts, newer)
  lost = `"C" (line 4) wasn't found: the new file doesn't have that part number`
  expect file(parts, found, newer, carry_over.carry(parts, earlier, found, newer)).contents == """
    Carried 1, to ask again 1, dropped 2.
    The lines are those of the earlier file.

    "A" (line 2) and "B" (line 3): accepted, and now asked again, since "B" (line 3) changed from "nut" to "wing\\nnut" under "name"
    "A" (line 2) and "C" (line 4): rejected, and now dropped, since {lost}
    "C" (line 4) and "" (line 5): postponed, and now dropped, since {lost}; "" (line 5) wasn't found: its part number is blank or shared, and its compared cells don't single it out in both files

    """
}
