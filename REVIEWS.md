# Reviews

README.md gives the findings that are still open as limits. The rest have been mended.

## 2027-01-07, at 92b4f85

I ran the built program on a terminal. I tried the ticket's eight cases, about 70 odd pairs and trios, carrying over, two copies at once, files cut short, a linked review.json, a folder moved or removed while in use, and catalogs of 100,000 records. I also ran about 4,900 random catalogs with odd Unicode and random keys, through resuming, `a`, `u` and `--from`.

The ticket's cases pass. The random runs had no panic and lost no part, and `u` after `a` always restored the steps and all three saved files. On 100,000 short records, `a` and `u` took under a second, and resuming under 5 s.

### Bugs, worst first

In 1 to 4, `a` merges the pair unseen, with no warning.

**1. X-Large and Large are a sure match.**

    sku,description
    A,"Nitrile gloves, X-Large"
    B,"Nitrile gloves, Large"
    C,"Nitrile gloves, XL"

- Right: A–B isn't sure. SPEC.md takes sizes seriously, and README.md holds contradicting sizes at 45. A–C is the duplicate.
- Seen: A–B scores 100, with "Same words: nitrile, gloves, large". A–C scores 45 and isn't queued. After `a` and `s`, B is gone from the catalog, and the map sends it to the X-Large glove. "X Small" and "small" also score 100, and so do X-Large and Large in a Size column.

**2. Different values under Color, Material or Size are a sure match if the description mentions both.**

    sku,description,Color
    A,"Cable tie 200mm, black or white",Black
    B,"Cable tie 200mm, black or white",White

- Right: at most 45, as README.md says of colors and materials that contradict each other. Variants of a product often share one description. "Work gloves 8/9/10" with Size 8 and 10 does score 45.
- Seen: 100, and no reason mentions the difference. So do "Hex nut M8, brass or nylon" with Material Brass and Nylon, and "Work gloves S/M/L" with Size S and L.

**3. Common threads and units are missed under a heading that isn't recognized.**

    sku,description,Coil
    A,Power relay DPDT,12VDC
    B,Power relay DPDT,24VDC

- Right: at most 85. README.md says so of "different threads, or different sizes with units", and names no exception. 12V and 24V score 85, and so do #6-32 UNC and #8-32 UNC, and 1/2 NPT and 3/4 NPT.
- Seen: 100, as with each of these, where the two descriptions are the same:

| Heading | Cells |
|-|-|
| Thread Size | 6-32 UNC and 8-32 UNC; G1/2 and G3/4; NPT 1/2 and NPT 3/4; 1/2 MNPT and 3/4 MNPT |
| Coil | 24 VAC and 230 VAC |
| Pressure | 10 bar and 16 bar |
| Pressure (psi) | 100 and 200 |
| Weight | 4 lb and 8 lb |
| Gauge | 12 AWG and 18 AWG |

Carrying over misses them too. Accept A–B while both are 12VDC, and make B 24VDC in the next export. It should be asked again (rule 11), but `--from` says "Carried 1, to ask again 0, dropped 0." and keeps them merged.

**4. Sizes that are written in zeros are all one size.**

    sku,description
    A,Copper cable 0000 AWG
    B,Copper cable 0 AWG

- Right: not sure, since these are different gauges, and one has twice the copper.
- Seen: 100. So do "Steel wool #0000" and "Steel wool #00", and "Lithium grease NLGI 000" and "Lithium grease NLGI 0".

**5. A review that's still open overwrites another, if its folder was renamed.**

1. Open the ticket's parts.csv, press `y`, and leave the program running.
2. Rename reviews/parts to reviews/jan, and add a row to parts.csv.
3. In another terminal, run `parts.csv --from reviews/jan`, press `y`, `y` and `n`, and quit.
4. Press `y` in the first terminal, and quit.

- Right: the new review keeps its answers (rule 5). NOTES.md lets the earlier review be open during a carrying over. The first copy should save to its own review, or say that it can't.
- Seen: both exit with 0 and no warning. reviews/parts/review.json is now January's review, the three new answers are lost, and `parts.csv` is refused as "of another catalog".

**6. With long descriptions, every start takes minutes.** The input is 100,000 records, each "Hex bolt M8x40" in its own size and then words drawn from 3,000, as in a web shop's export.

- Right: README.md says that 100,000 records are ranked in a few seconds, and the ticket asks the same of resuming, which ranks them again. Neither limits a description's length.
- Seen, on 4 cores: with 60 words each (44 MB), the first screen came after 48 s, in 2.2 GB. With 150 words (105 MB), it took 152 s and 4.4 GB.

**7. A blank part number can survive, after `--number`.**

    sku,description,Ref
    A,Hex nut M8 zinc,R1
    B,NUT HEX M8 ZN,

Pick B's blank Ref, accept, and quit. Resume with `--number Ref`, and press `s`.

- Right: R1 survives, or I'm told. NOTES.md says that a blank part number can't be picked.
- Seen: the clean row has no part number, and the map has `R1,,merged,2,2`, with no warning.

### For the owner to decide

These are stated gaps, or may be deliberate. I saw each one. Most were harmless while a clerk looked at every pair, and aren't now that `a` accepts them unseen.

- **Should a guess with one known word be sure?** "Gear shaft 20mm" and "Rear shaft 20mm" score 95, "Lead screw M8x40" and "Head screw M8x40" 96, and "Rubber boot M8" and "Rubber bolt M8" 95.
- **Should `a` take a pair whose unrecognized columns differ in words or plain numbers?** Black and white under "Colour name", 1/2 and 3/4 under "Thread Size", and 40 and 60 under a misspelled "Lenght" all score 100.
- **Should ID outrank Part as the part number?** With the headings Part, Description, ID and OD, the inner diameters become the part numbers, and nothing says so. `a` merged O-rings of 10×14, 10×16 and 12×16, and the map led from "12" to "10".
- **Should a shared number make different words sure?** "Hex bolt M8x40" and "Carriage bolt M8x40" score 92 if both have the MPN "TBA", though 65 with "TBD". "Not available" counts as a shared number too.
- **Should `a` warn of other differences across a cluster?** It joins the makers SKF and FAG, or two different maker's numbers, through a record where that cell is blank. It also joins a width of 10 and a thickness of 10 through "Flat bar steel 10".
- **Should word order and signs ever count?** "Adapter HDMI male to VGA female" and "Adapter HDMI female to VGA male" score 100. So do "Battery terminal clamp +" and "Battery terminal clamp -", ±15V and 15V, and resistors of 10m and 10M.
- **Should `a` pass over a pair whose rejection was dropped?** Reject A–B, renumber B, and carry over. The answer is listed as dropped, and `a` then merges the two.
- **Is `a`'s slow case acceptable?** On 20,000 records of one part, each with its own note such as "word 10mm x 20mm", it took 76 s. README.md gives that as a limit, but the ticket asks for seconds on 100,000.

## 2027-01-07, a second look, at 3cc7337

The code hasn't changed since the review above, so its bugs are still open, and I don't repeat them. I ran the built program on a terminal, and looked where that review didn't: which pairs reach the queue, about 130 pairs in trade notations, units in headings, separators and quotes, a clean copy fed back in, odd paths and options, pasting, signals and tiny terminals. I also timed every screen on 100,000 records and on one cluster of 50,000, and tried 300 columns and a carrying over with 49,999 pairs to ask again.

Nothing panicked, and no answer was lost. In those timings each key took under 0.2 s, and each start under 3 s.

### Bugs, worst first

In 1 and 3 to 7, `a` merges two different parts unseen, with no warning.

**1. Two sizes with a slash between them match any other two in the same ratio.**

    sku,description
    A,PVC hose clear 6/8 mm
    B,PVC hose clear 12/16 mm

- Right: at most 45, as "PU tube 4/6mm" and "PU tube 8/12mm" score. These are inner and outer diameters, and one hose is twice the other.
- Seen: 100, with "Same sizes: 6/8 mm". After `a` and `s`, the map sends B to A. So it goes in a Size column, under an unrecognized heading, and with "Motor 2/4 pole 400V" and "Motor 4/8 pole 400V".

Carrying over misses it too. Accept A–B while both have 6/8 mm under Bore, and make B 12/16 mm. `--from` says "Carried 1, to ask again 0, dropped 0." and keeps them merged, against rule 11.

**2. Exact duplicates are never queued, in a catalog of 28 rows.** The input has a row for each size from 10 to 36, and then a copy of the second:

    sku,description,Size mm
    P10,O-ring NBR black,10
    P11,O-ring NBR black,11
    …
    P36,O-ring NBR black,36
    DUP,O-ring NBR black,11

- Right: P11–DUP comes first, at 100, as it does without the row P36. SPEC.md wants the likeliest first, and README.md warns of missed pairs only in a large catalog.
- Seen: 376 pairs of different O-rings are queued, from 85 down, and P11–DUP isn't, even with `--min-score 0`. `a` finds no sure pair. With 100 sizes listed twice over, it finds 1 of the 100 duplicates. The same happens to "Ball bearing 6204" under 27 different Brands.

**3. A letter that ends a grade or a type is overlooked, if it could be a unit.**

    sku,description
    A,Patch cable Cat6 2m
    B,Patch cable Cat6A 2m

- Right: not sure, just as Cat5 and Cat5e score 85. README.md lets a plain number be in any unit, but this A isn't amps, and no owner would merge these.
- Seen: 100, with "Same sizes: 6, 2m", and no reason mentions the A. So do "Pipe stainless 316 DN25" and "Pipe stainless 316L DN25", 316 and 316L under Material, and "Roller bearing 22210" and "Roller bearing 22210K".

**4. Resistances lose the zero after their letter.**

    sku,description
    A,Resistor 0R1 2512
    B,Resistor 0R01 2512

- Right: at most 45, since these are 0.1 Ω and 0.01 Ω.
- Seen: 100. So do R10 and R010, and 1K5 and 1K05, also under Value. The other way round, "Resistor 4K7 0603" and "Resistor 4.7k 0603" are one part, and score 45.

**5. The unit in a size column's heading is ignored if it has a point, µ or Ω.**

    sku,description,Length (in.)
    A,Steel rod round,12
    B,Steel rod round 12 mm,

- Right: not queued, as under "Length (in)". README.md says that a plain number takes its heading's unit, and NOTES.md allows "(in.)" even in an unrecognized heading.
- Seen: 100. So do 10 and "10 ohm" under "Value (kΩ)", and 10 and "10 nF" under "Value (µF)". Real duplicates score 45 and aren't queued: 2 and "50.8 mm" under "Length (in.)", and 0.1 and "100 nF" under "Value (µF)". Under "(in)" and "(uF)" those score 100.

**6. Records that differ in a word are a sure match, if both have that word somewhere else.** Each of these scores 100, and no reason mentions the difference. None should be sure, and README.md holds contradicting materials at 45. Unlike bug 2 above, no description offers a choice.

| Where | One record | The other |
|-|-|-|
| Description | Tee brass 1/2 male x female x male | Tee brass 1/2 male x female x female |
| Description | Aux contact NO+NO+NC | Aux contact NO+NC+NC |
| Description | Hose clamp 20mm, stainless band, steel screw | Hose clamp 20mm, stainless band, stainless screw |
| "Material (body)" and "Material (ball)" of "Ball valve DN25" | Brass, Stainless | Stainless, Brass |

**7. Hindi vowel signs and Thai tone marks are ignored.**

- Right: "पीला पाइप 20mm" (yellow pipe) and "पोला पाइप 20mm" (hollow pipe) score at most 85, as README.md says of two unknown words that are spelled alike.
- Seen: 100. So do "สายไฟ สี ขาว 2mm" and "สายไฟ สี ข้าว 2mm". The reasons list bits of words, as in "Same words: प, ल, त, र".

**8. Duplicates are missed over a comma with no space, or the word "in".** These score 45 or less, with a false reason, so the screen says "No likely duplicates were found." Each pair is one part, and should be queued. Descriptions like the first three are common in stock systems.

| One record | The other | Reason given |
|-|-|-|
| BEARING,BALL,6204,2RS | BEARING, BALL, 6204, 2RS | Different number: 6204,2 vs 6204 |
| BOLT,HEX,M8X40,8.8,ZN | BOLT, HEX, M8X40, 8.8, ZN | Different length: 40,8 vs 40 |
| RESISTOR,1206,100K | RESISTOR, 1206, 100K | Different resistance: 1206,100K vs 100K |
| Hex bolt M8x40 in stainless steel | Hex bolt M8x40 stainless steel | Different length: 40 in vs 40 |

**9. A sound file is refused if its headings have as many commas as separators.**

    sku;description;Dimensions (L,W,H)
    A;Hex nut M8;1

- Right: it opens, as other files with semicolons do. Every row has three cells.
- Seen: "line 2 has 1 cell, but the heading row has 3", and no option names the separator. Quotes don't help, as in `sku;description;"Weight, net, kg";"Price, net, EUR"`.

Bug 6 of the review above also comes in far smaller catalogs, if descriptions have many numbers. With 19,000 filters that each list 50 cars such as "VW Golf 1.6L 74kW 1998-2012" (31 MB), the screen stayed empty for 98 s.

### For the owner to decide

These follow a stated rule, or may be deliberate. I saw each one.

- **Should a placeholder outlive a real part number?** If a row numbered N/A comes before its duplicate P-100, and another before P-200, `a` keeps both as N/A. The map sends P-100 and P-200 to N/A. NOTES.md does say that the earliest value survives, but the scores already treat N/A as blank.
- **Should "for", "with" and "plated" count?** "Seal kit for hydraulic pump" and "Hydraulic pump with seal kit" score 100. So do "Ground rod copper plated 2m" and "Ground rod copper 2m".
- **Should a number that can be read two ways be sure?** "Kabel NYM 1.000 m", which is a kilometer in German, scores 100 with "Kabel NYM 1 m". So does "Shim ring 1,250 mm" with "Shim ring 1250 mm".
- **Should what's in a heading's brackets tell two columns apart?** 10 under "Diameter (inner)" is a sure match for 10 under "Diameter (outer)", if the other cells are blank.
- **Should a plain number be sure beside one in k?** Resistors with the Values 100 and 100k score 100.
- **Should I be told of a pick that's lost?** Pick B's price and accept, and rename "price" to "unit price" in the next export. A's price survives, and carry-over.txt says nothing. So it does if I postpone A–B with that pick, and `a` then joins them through C.
- **Should a review remember `--min-score`?** Stop with two pairs to review under `--min-score 40`, and resume without it. It says "Every pair has been reviewed."
- **Should a cell that swallows rows bring a warning?** In a tab-separated file, a lone " as a ditto mark in two rows puts the second row inside a cell of the first. That's how CSV is read, but the second row's number is then missing from the map.
