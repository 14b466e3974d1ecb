# Reviews

## 2027-01-07, at 92b4f85

I ran the built program on a terminal. I tried the ticket's eight cases, about 70 odd pairs and trios, carrying over, two copies at once, files cut short, a linked review.json, a folder moved or removed while in use, and catalogs of 100,000 records. I also ran about 4,900 random catalogs with odd Unicode and random keys, through resuming, `a`, `u` and `--from`.

The ticket's cases pass. The random runs had no panic and lost no part, and `u` after `a` always restored the steps and all three saved files. On 100,000 short records, `a` and `u` took under a second, and resuming under 5 s.

### Bugs, worst first

In 1 to 4, `a` merges the pair unseen, with no warning.

**1. X-Large and Large are a sure match.**

    sku,description
    A,"Nitrile gloves, X-Large"
    B,"Nitrile gloves, Large"
    C,"Nitrile gloves, XL"

- Right: A–B isn't sure. SPEC.md takes sizes seriously, and README.md holds contradicting sizes at 45. A–C is the duplicate.
- Seen: A–B scores 100, with "Same words: nitrile, gloves, large". A–C scores 45 and isn't queued. After `a` and `s`, B is gone from the catalog, and the map sends it to the X-Large glove. "X Small" and "small" also score 100, and so do X-Large and Large in a Size column.

**2. Different values under Color, Material or Size are a sure match if the description mentions both.**

    sku,description,Color
    A,"Cable tie 200mm, black or white",Black
    B,"Cable tie 200mm, black or white",White

- Right: at most 45, as README.md says of colors and materials that contradict each other. Variants of a product often share one description. "Work gloves 8/9/10" with Size 8 and 10 does score 45.
- Seen: 100, and no reason mentions the difference. So do "Hex nut M8, brass or nylon" with Material Brass and Nylon, and "Work gloves S/M/L" with Size S and L.

**3. Common threads and units are missed under a heading that isn't recognized.**

    sku,description,Coil
    A,Power relay DPDT,12VDC
    B,Power relay DPDT,24VDC

- Right: at most 85. README.md says so of "different threads, or different sizes with units", and names no exception. 12V and 24V score 85, and so do #6-32 UNC and #8-32 UNC, and 1/2 NPT and 3/4 NPT.
- Seen: 100, as with each of these, where the two descriptions are the same:

| Heading | Cells |
|-|-|
| Thread Size | 6-32 UNC and 8-32 UNC; G1/2 and G3/4; NPT 1/2 and NPT 3/4; 1/2 MNPT and 3/4 MNPT |
| Coil | 24 VAC and 230 VAC |
| Pressure | 10 bar and 16 bar |
| Pressure (psi) | 100 and 200 |
| Weight | 4 lb and 8 lb |
| Gauge | 12 AWG and 18 AWG |

Carrying over misses them too. Accept A–B while both are 12VDC, and make B 24VDC in the next export. It should be asked again (rule 11), but `--from` says "Carried 1, to ask again 0, dropped 0." and keeps them merged.

**4. Sizes that are written in zeros are all one size.**

    sku,description
    A,Copper cable 0000 AWG
    B,Copper cable 0 AWG

- Right: not sure, since these are different gauges, and one has twice the copper.
- Seen: 100. So do "Steel wool #0000" and "Steel wool #00", and "Lithium grease NLGI 000" and "Lithium grease NLGI 0".

**5. A review that's still open overwrites another, if its folder was renamed.**

1. Open the ticket's parts.csv, press `y`, and leave the program running.
2. Rename reviews/parts to reviews/jan, and add a row to parts.csv.
3. In another terminal, run `parts.csv --from reviews/jan`, press `y`, `y` and `n`, and quit.
4. Press `y` in the first terminal, and quit.

- Right: the new review keeps its answers (rule 5). NOTES.md lets the earlier review be open during a carrying over. The first copy should save to its own review, or say that it can't.
- Seen: both exit with 0 and no warning. reviews/parts/review.json is now January's review, the three new answers are lost, and `parts.csv` is refused as "of another catalog".

**6. With long descriptions, every start takes minutes.** The input is 100,000 records, each "Hex bolt M8x40" in its own size and then words drawn from 3,000, as in a web shop's export.

- Right: README.md says that 100,000 records are ranked in a few seconds, and the ticket asks the same of resuming, which ranks them again. Neither limits a description's length.
- Seen, on 4 cores: with 60 words each (44 MB), the first screen came after 48 s, in 2.2 GB. With 150 words (105 MB), it took 152 s and 4.4 GB.

**7. A blank part number can survive, after `--number`.**

    sku,description,Ref
    A,Hex nut M8 zinc,R1
    B,NUT HEX M8 ZN,

Pick B's blank Ref, accept, and quit. Resume with `--number Ref`, and press `s`.

- Right: R1 survives, or I'm told. NOTES.md says that a blank part number can't be picked.
- Seen: the clean row has no part number, and the map has `R1,,merged,2,2`, with no warning.

### For the owner to decide

These are stated gaps, or may be deliberate. I saw each one. Most were harmless while a clerk looked at every pair, and aren't now that `a` accepts them unseen.

- **Should a guess with one known word be sure?** "Gear shaft 20mm" and "Rear shaft 20mm" score 95, "Lead screw M8x40" and "Head screw M8x40" 96, and "Rubber boot M8" and "Rubber bolt M8" 95.
- **Should `a` take a pair whose unrecognized columns differ in words or plain numbers?** Black and white under "Colour name", 1/2 and 3/4 under "Thread Size", and 40 and 60 under a misspelled "Lenght" all score 100.
- **Should ID outrank Part as the part number?** With the headings Part, Description, ID and OD, the inner diameters become the part numbers, and nothing says so. `a` merged O-rings of 10×14, 10×16 and 12×16, and the map led from "12" to "10".
- **Should a shared number make different words sure?** "Hex bolt M8x40" and "Carriage bolt M8x40" score 92 if both have the MPN "TBA", though 65 with "TBD". "Not available" counts as a shared number too.
- **Should `a` warn of other differences across a cluster?** It joins the makers SKF and FAG, or two different maker's numbers, through a record where that cell is blank. It also joins a width of 10 and a thickness of 10 through "Flat bar steel 10".
- **Should word order and signs ever count?** "Adapter HDMI male to VGA female" and "Adapter HDMI female to VGA male" score 100. So do "Battery terminal clamp +" and "Battery terminal clamp -", ±15V and 15V, and resistors of 10m and 10M.
- **Should `a` pass over a pair whose rejection was dropped?** Reject A–B, renumber B, and carry over. The answer is listed as dropped, and `a` then merges the two.
- **Is `a`'s slow case acceptable?** On 20,000 records of one part, each with its own note such as "word 10mm x 20mm", it took 76 s. README.md gives that as a limit, but the ticket asks for seconds on 100,000.
