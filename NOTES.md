# Notes

## Open questions about the spec
SPEC.md gives no equations, units or limits, so these were decided here. README.md has the details.

- **Is the routing coefficient a pool's outflow for each metre of depth?** It's taken that way, in
  m³/s per metre. A pool's length sets how long a wave takes to cross it, at one speed for the whole
  canal. This model is linear, so closing the headgate has the same lags as opening it by as much,
  and the flow before the change plays no part. A real check is a weir or a gate, and isn't linear.
- **When has a change arrived?** It comes gradually, so this takes the first second at which the
  flow at the turnout has changed by a threshold, which is 10 L/s unless the operator sets it. A
  smaller change never arrives. A share of the change, such as a half, would give every change about
  the same lag in this model.
- **Are whole L/s fine enough?** They make lags early at a threshold of 1 L/s, or for a change
  that's barely above the threshold, by up to a fifth in README.md's examples. The table gives no
  warning. The tool could refuse such options, or count finer flows, which would change most lags.
- **Do turnouts take any of the change?** Here they keep their deliveries, and all of it passes on.
- **What are the declared limits?** They're in README.md, and are meant to be beyond any real canal.

## Rules that must always hold
1. The fast stepper's table is the reference stepper's, entry for entry.
2. A change never reaches a turnout before it reaches one upstream.
3. No flows or storages within the declared limits overflow the arithmetic.
4. If I don't move the headgate, nothing arrives at any turnout.
5. I'm never told that water arrives before a wave could have travelled that far.
6. A bigger change never arrives later than a smaller one.
7. A change of at least the threshold reaches every turnout in the end.
8. My turnout's line shows the lags at my own pool, and the lines go from the headgate down.
9. No pool in my file is left out of the canal without a word.

## Other rules that a user would notice
- The columns start at `--from`, and the last is `--to` only if `--by` lands on it.
- A canal with no turnout is refused. Two turnouts may have the same name.
- The file's columns may be in any order. Other columns are ignored, and so are spaces and tabs
  around a cell, quoted or not. Around a turnout's name, so is any white space, such as a no-break
  space.
- Other columns may share a heading, but the canal's own four may each come only once.
- A quoted cell may run over several lines, but is refused if it has as many commas as a row and
  three numbers on their own. Two stray quotes, such as ditto marks, do that to a pool's row.
- An empty line is skipped. A line of only spaces or commas is refused, since it may be a lost pool.
- A number with more decimal places than its limit allows is refused, and not rounded. Zeros at the
  end don't count.
- Every pool adds at least a second, however small it is.
- A change that arrives in the last second of `--hours` is listed with its lag.
- The bench's threshold is 10 L/s, so it refuses a smaller `--change`.
