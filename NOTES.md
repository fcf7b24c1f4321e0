# Notes

## Open questions about the spec
None.

## Rules that must always hold
1. The fast stepper's table is the reference stepper's, entry for entry.
2. A change never reaches a turnout before it reaches one upstream.
3. No flows or storages within the declared limits overflow the arithmetic.
4. In the lag table, if I don't move the headgate, nothing arrives at any turnout.
5. I'm never told that water arrives before a wave could have travelled that far.
6. In the lag table, a bigger change never arrives later than a smaller one.
7. A change of at least the threshold reaches every turnout in the end.
8. My turnout's line shows the lags at my own pool, and the lines go from the headgate down.
9. No pool in my file is left out of the canal without a word.
10. In a plan, a rise is never late and a cut is never early, by the table's own lags with either
    stepper, and no allowed move would come closer. An allowed move is at a multiple of `--every`,
    and within the shift. So a shift never makes a rise late or a cut early, even if that's nearer.
11. Every order in my file is in the plan exactly once, or the plan is refused.
12. The headgate's flow is always `--flow` plus all the orders moved so far, and is never negative.
13. No move is ever outside the shift.
14. An order whose move was already within the shift keeps it.
15. Every line after the header that isn't empty is one pool or one order, or the file is refused.
16. A plan warns of every overtaken cut, and of no other. A cut is overtaken if a rise at the same
    turnout is wanted at or after it, and moves at or before it. A refused plan has no warnings.

## Other rules that a user would notice
- The flow before a change plays no part in its lags, and turnouts take none of the table's change.
- The columns start at `--from`, and the last is `--to` only if `--by` lands on it.
- A canal with no turnout is refused. Two turnouts may have the same name.
- In both files, the columns may be in any order. Other columns are ignored, and so are spaces and
  tabs around a cell, quoted or not. Around a turnout's name, so is any white space, such as a
  no-break space.
- Other columns may share a heading, but a file's own columns may each come only once.
- An orders file that's empty or has only empty lines is refused, with or without a byte-order mark.
- In both files, a header that lacks any columns is refused with their names and its own line,
  whether or not rows follow.
- Only LF or CR LF ends a line. A CR on its own is refused, unless it's inside a quoted cell.
- An empty line is skipped. A line of only spaces or commas is refused, since it may be a lost row.
- A number with more decimal places than its limit allows is refused, and not rounded.
- Every pool adds at least a second, however small it is.
- A change that arrives in the last second of `--hours` is listed with its lag.
- The bench's threshold is 10 L/s, so it refuses a smaller `--change`.
- An order of zero still has to name one turnout. A shared name only matters if an order uses it.
- Two orders that are just alike both count.
- Only the flow after all of one time's orders has to be in range, and not the flow between them.
- A second `--shift` is refused, even an equal one. Any other option of a table or a plan may be
  given again, and its last value counts.
- A shift that holds no multiple of `--every` is refused even if there are no orders.
- Only the moves have to be within the shift, and not the arrivals. `--hours` limits an order's lag,
  and not how far the shift moves it.
- A move may be in the past, and a move or an arrival may fall outside 2000 to 2099.
- A rise of any size can overtake a cut, even one that's smaller than the cut.
- The warnings are written before the tables, so a plan whose output is cut short still has them.
- A refused plan names one mistake: the first bad row or name, or else the first order in the file
  whose lag is beyond `--hours`, or else the first move whose flow is out of range.
