# Reviews

## 2027-01-07, at 9300cc1
One small bug, and no wrong lag or move from a file that was read as it was meant.

### What I tried
- 1,500 random plans against a separately written model, with both steppers, any `--every`, shifts
  over midnight or of one time, the first and last dates, and flows at their limits. All agreed, and
  so did the refusals. In 300 random tables, the steppers agreed, and one column met the model.
- Files that are empty, cut short, doubled, swapped, linked or piped from the program itself. Other
  line endings and encodings, odd names, numbers, dates and shifts, and a full or closed output.
- 27,617 ways to put ditto marks in three rows. No order was lost, but 12 lost a pool (see 2 below).
- A million orders (1.6 s, 451 MB), 100,000 pools, 200,001 columns, a pool at its limits, and the
  bench. README.md's times for the bench and for 100,000 orders held.

### Bug: a whole number with exactly three zeros after the point is refused
    turnout,length_m,storage_m2,routing
    A,900.000,5000.000,10.000

- **Right answer:** `table - --to 100` prints `0:10:50` for A, as it does with `900.00` or
  `900.0000`. NOTES.md says of decimal places that "zeros at the end don't count". A sheet that's
  exported to three places, as `routing` needs, looks just like this.
- **What it did:** exit 1, with `length_m: must be a whole number, on line 2`.
- `storage_m2` does the same, and so does an order's `change_ls`. `Orchard,150.000,2027-06-14 06:00`
  is refused, as are `-85.000` and `0.000`, while `150.0`, `150.00` and `150.0000` are planned.

### For the owner to decide
1. **A shift can turn a night without water into a night of double water.** This follows from the
   open question in NOTES.md, where a rise only moves earlier and a cut later. On the sample canal,
   with `--flow 150 --shift 06:00-18:00`:

       Orchard,-150,2027-06-14 22:00
       Orchard,150,2027-06-15 08:20

   With no shift, the flow is 0 from 21:00 to 05:45. With it, the two moves change places, and the
   flow is 300 L/s from 18:00 to 06:00, with no warning. The ticket's "as near as it can" would
   give 0 from 18:00 to 06:00, with the cut about 3 hours early and the rise 12 minutes late.
2. **Ditto marks can still hide a row, with exit 0,** against rules 9 and 11. NOTES.md says that a
   hidden row is known by its values, so one with a mistake of its own gets through:

       turnout,length_m,storage_m2,routing,note
       Mill Lateral,2400,14400,12,lined
       Orchard,3100,18600,11.5,"
       ,900 m,5000,10,"
       Tail End,3600,12600,5,

   The third pool is left out, so Tail End's lag for +100 L/s is 2:11:58, and not 2:29:10. The order
   `Tail End,200 L/s,2027-06-14 8:00,"` vanishes in the same way. With `note` as the first column,
   four ditto marks also do it: `",B,3100,","` and then `lined,",900,5000,10` become one pool.
3. **A small rise can be late, though the plan shows it on time.** README.md warns of rough lags for
   a share near 100, but a small order has them at the default. `Tail End,10,2027-06-14 08:00` on
   the sample moves at 01:00 and arrives at 07:52:17. The same model with no rounding takes until
   08:29:58 to bring 9 L/s. For 200 L/s the difference is under 2 minutes.
4. **Some failed exports still pass for a good one.** If a file loses its line breaks, as in
   `turnout,change_ls,wanted,note Orchard,150,2027-06-14 06:00,x`, it counts as only a header, and
   gives an empty plan with exit 0. And a file that's cut short inside its last number is read as it
   stands, so a last cell of `150` may be planned as 15 L/s.
5. **A second `--shift` replaces the first without a word,** as with other options. So
   `--shift 06:00-10:00 --shift 14:00-18:00` plans for the afternoon alone.
6. **A plan's time goes by the whole canal, wherever its orders are.** 2,000 different changes of up
   to 10,000 L/s, all for the first turnout of test/long_canal.awk, take 14 s. With the pools below
   it left out, the same plan takes 0.01 s. 100,000 orders of up to 10,000 L/s on 300 pools hadn't
   finished in 100 s. I don't count that as a bug, since a real canal's orders are unlikely to vary
   so much.
