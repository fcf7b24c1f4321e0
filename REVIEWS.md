# Reviews

## 2027-01-07, at 9300cc1
One small bug, and no wrong lag or move from a file that was read as it was meant.

### What I tried
- 1,500 random plans against a separately written model, with both steppers, any `--every`, shifts
  over midnight or of one time, the first and last dates, and flows at their limits. All agreed, and
  so did the refusals. In 300 random tables, the steppers agreed, and one column met the model.
- Files that are empty, cut short, doubled, swapped, linked or piped from the program itself. Other
  line endings and encodings, odd names, numbers, dates and shifts, and a full or closed output.
- 27,617 ways to put ditto marks in three rows. No order was lost, but 12 lost a pool (see 2 below).
- A million orders (1.6 s, 451 MB), 100,000 pools, 200,001 columns, a pool at its limits, and the
  bench. README.md's times for the bench and for 100,000 orders held.

### Bug: a whole number with exactly three zeros after the point is refused
    turnout,length_m,storage_m2,routing
    A,900.000,5000.000,10.000

- **Right answer:** `table - --to 100` prints `0:10:50` for A, as it does with `900.00` or
  `900.0000`. NOTES.md says of decimal places that "zeros at the end don't count". A sheet that's
  exported to three places, as `routing` needs, looks just like this.
- **What it did:** exit 1, with `length_m: must be a whole number, on line 2`.
- `storage_m2` does the same, and so does an order's `change_ls`. `Orchard,150.000,2027-06-14 06:00`
  is refused, as are `-85.000` and `0.000`, while `150.0`, `150.00` and `150.0000` are planned.

### For the owner to decide
1. **A shift can turn a night without water into a night of double water.** This follows from the
   open question in NOTES.md, where a rise only moves earlier and a cut later. On the sample canal,
   with `--flow 150 --shift 06:00-18:00`:

       Orchard,-150,2027-06-14 22:00
       Orchard,150,2027-06-15 08:20

   With no shift, the flow is 0 from 21:00 to 05:45. With it, the two moves change places, and the
   flow is 300 L/s from 18:00 to 06:00, with no warning. The ticket's "as near as it can" would
   give 0 from 18:00 to 06:00, with the cut about 3 hours early and the rise 12 minutes late.
2. **Ditto marks can still hide a row, with exit 0,** against rules 9 and 11. NOTES.md says that a
   hidden row is known by its values, so one with a mistake of its own gets through:

       turnout,length_m,storage_m2,routing,note
       Mill Lateral,2400,14400,12,lined
       Orchard,3100,18600,11.5,"
       ,900 m,5000,10,"
       Tail End,3600,12600,5,

   The third pool is left out, so Tail End's lag for +100 L/s is 2:11:58, and not 2:29:10. The order
   `Tail End,200 L/s,2027-06-14 8:00,"` vanishes in the same way. With `note` as the first column,
   four ditto marks also do it: `",B,3100,","` and then `lined,",900,5000,10` become one pool.
3. **A small rise can be late, though the plan shows it on time.** README.md warns of rough lags for
   a share near 100, but a small order has them at the default. `Tail End,10,2027-06-14 08:00` on
   the sample moves at 01:00 and arrives at 07:52:17. The same model with no rounding takes until
   08:29:58 to bring 9 L/s. For 200 L/s the difference is under 2 minutes.
4. **Some failed exports still pass for a good one.** If a file loses its line breaks, as in
   `turnout,change_ls,wanted,note Orchard,150,2027-06-14 06:00,x`, it counts as only a header, and
   gives an empty plan with exit 0. And a file that's cut short inside its last number is read as it
   stands, so a last cell of `150` may be planned as 15 L/s.
5. **A second `--shift` replaces the first without a word,** as with other options. So
   `--shift 06:00-10:00 --shift 14:00-18:00` plans for the afternoon alone.
6. **A plan's time goes by the whole canal, wherever its orders are.** 2,000 different changes of up
   to 10,000 L/s, all for the first turnout of test/long_canal.awk, take 14 s. With the pools below
   it left out, the same plan takes 0.01 s. 100,000 orders of up to 10,000 L/s on 300 pools hadn't
   finished in 100 s. I don't count that as a bug, since a real canal's orders are unlikely to vary
   so much.

## 2027-01-07, second review, at 3e21df3
One new bug, which loses a good order or pool. The bug with `900.000` above is still there.

### What I tried
- 880 random tables of 63 to 200 columns, to fill the batches, with changes on both sides of 32,767
  L/s and pools on both sides of the batches' limit. The steppers agreed on all 1,074,455 entries.
- About 70 spellings of a number, in cells and options, and odd headings, dates, names and command
  lines. No number was misread. Line numbers were right after empty lines and cells of several lines.
- Stray quotes in rows of the wrong length, and honest notes that look like rows.
- Orders that overlap, and plans on test/long_canal.awk against the model with no rounding.
  README.md's table of rough lags held.
- 2,000,001 columns for one pool (0.3 s, 113 MB), lags at the edge of `--hours` and of a column's
  width, one core, other time zones, the bench at 1 pool and at its least and greatest change, and
  the time for canals that mix quick and slow pools.

### Bug: ditto marks lose a row with no mistake of its own, if the row above is a comma short
    turnout,change_ls,wanted,farm,note
    Orchard,150,2027-06-14 06:00,Smith,
    Orchard,-150,2027-06-15 06:00,"
    Tail End,200,2027-06-14 08:00,",call first

- **Right answer:** `plan samples/highline.csv - --flow 1000` refuses the file, or plans all three
  orders, by rule 11. Line 3 only lacks the comma before its empty note. With that comma the file is
  refused, and so it is with `Smith` for both marks. README.md and case 2 above warn of a hidden row
  that has a mistake of its own, but Tail End's has none.
- **What it did:** exit 0 and no message, with a plan for Orchard's two orders. Tail End's 200 L/s is
  in neither table.
- A canal loses a pool in the same way, against rule 9. Here `table - --to 100` exits 0, and gives
  Tail End 2:11:58, where the four pools take 2:29:10:

      turnout,length_m,storage_m2,routing,lining,note
      Mill Lateral,2400,14400,12,concrete,
      Orchard,3100,18600,11.5,"
      ,900,5000,10,",siphon
      Tail End,3600,12600,5,earth,

### For the owner to decide
1. **A short break in a farmer's water becomes double water, even with no shift.** So settling the
   open question in NOTES.md won't wholly cure case 1 above. On the sample, with `--flow 200`:

       Tail End,-200,2027-06-14 08:00
       Tail End,200,2027-06-14 10:00

   The rise moves at 02:30 and the cut at 03:30, so the headgate runs at 400 L/s for an hour, and is
   never turned down. With the rise wanted at 11:00, the two cancel and the gate doesn't move. Both
   plans still say that the cut arrives at 08:01:06. README.md does say that each order is worked out
   alone, but the plan gives no warning.
2. **On a long canal, rounding makes ordinary orders hours late, and cuts hours early.** Case 3 above
   and README.md give 30 minutes, for a small rise on the sample. These are for T299 of
   test/long_canal.awk, each wanted at 2027-06-14 08:00, with the default options. The plan shows
   every one on time, to within 15 minutes:

   | Order | Its move | From that move, with no rounding |
   |-:|-|-|
   | +200 L/s | 2027-05-31 23:00 | 54 minutes late |
   | +20 L/s | 2027-06-01 05:15 | 7 hours late |
   | +1 L/s | 2027-06-04 18:00 | 92 hours late |
   | -10 L/s | 2027-06-01 15:15 | nearly 9 hours early |

3. **An honest note can get a file refused for a stray quote that isn't there.** In a `note` column,
   `"Surveyed 2019, 2021, 2023, 2025,` and then `relined"` on the next line gives `a quote runs on
   over the next pool's row`. NOTES.md allows that, and a stricter check for the bug above may refuse
   more such notes.
4. **Exponents are read in some forms and not in others.** `storage_m2` takes `1e+05` but not
   `1E+05`. `routing` takes `1.00E-03`, but says that `1.2E+01` "must be a number with at most 3
   decimal places". No page promises exponents, and none was misread.
