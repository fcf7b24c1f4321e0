# Notes

## Open questions about the spec
None.

## Rules that must always hold
1. The fast stepper's table is the reference stepper's, entry for entry.
2. No flows or storages within the declared limits overflow the arithmetic.
3. A change never reaches a turnout before it reaches one upstream, or before a wave could have
   travelled that far.
4. In the lag table, a change of zero arrives nowhere, and a change of at least the threshold reaches
   every turnout in the end.
5. In the lag table, a bigger change never arrives later than a smaller one.
6. A turnout's line shows the lags at its own pool, and the lines go from the headgate down.
7. No row is lost. Every line after the header that isn't empty is exactly one pool of the canal or
   one order of the plan, or else the file is refused.
8. Every move is at an allowed time, which is a multiple of `--every` within the shift. A rise is
   never late and a cut is never early, by the table's own lags with either stepper, and no other
   allowed time would come closer without breaking that. So a shift only changes the moves that would
   fall outside it, and never makes a rise late or a cut early, even if that's nearer.
9. The headgate's flow is always `--flow` plus all the orders moved so far, and is never negative.
10. A plan warns of every overtaken cut, and of no other. A cut is overtaken if a rise at the same
    turnout is wanted at or after it, and moves at or before it. A refused plan has no warnings.

## Other rules that a user would notice
### Both files
- The columns may be in any order. Other columns are ignored and may share a heading, but a file's
  own columns may each come only once.
- Spaces and tabs around a cell or a heading don't count, whether or not it's quoted. Around a
  turnout's name, no white space counts, not even a no-break space.
- A header that lacks any columns is refused with their names and its own line, whether or not rows
  follow.
- A file is UTF-8, and a byte-order mark at its start is ignored.
- Only LF or CR LF ends a line. A CR on its own is refused, unless it's inside a quoted cell.
- An empty line is skipped. A line of only spaces or commas is refused, since it may be a lost row.
- A number with more decimal places than its limit allows is refused, and not rounded.
- A number may have an exponent, as in `1e+04`, but some forms are refused, such as `1E+05`.

### Tables and the bench
- A canal with no turnout is refused. Two turnouts may have the same name.
- The flow before a change plays no part in its lags, and turnouts take none of the table's change.
- The columns start at `--from`, and the last is `--to` only if `--by` lands on it.
- Every pool adds at least a second, however small it is.
- A change that arrives in the last second of `--hours` is listed with its lag.
- The bench's threshold is 10 L/s, so it refuses a smaller `--change`.

### Plans
- An order of zero still has to name one turnout. A shared name only matters if an order uses it.
- Two orders that are just alike both count.
- Only the flow after all of one time's orders has to be in range, and not the flow between them.
- A second `--shift` is refused even if it's the same as the first. Any other option of a table or a
  plan may be given again, and its last value counts.
- A shift that holds no multiple of `--every` is refused even if there are no orders.
- Only the moves have to be within the shift, and not the arrivals. `--hours` limits an order's lag,
  and not how far the shift moves it.
- A move may be in the past, and a move or an arrival may fall outside 2000 to 2099.
- A rise of any size can overtake a cut, even one that's smaller than the cut.
- The warnings are written before the tables, so a plan whose output is cut short still has them.
- A refused plan names one mistake: the first bad row or name, or else the first order in the file
  whose lag is beyond `--hours`, or else the first move whose flow is out of range.
