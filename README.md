# Canal Lag Table Builder

Tells a canal's operators how long a change at the headgate takes to reach each turnout, so that a
ditch rider can be there when the water arrives.

    $ stet build -o tmp/canal-lag
    $ tmp/canal-lag table samples/highline.csv --from -200 --to 400 --by 200
    turnout       -200 L/s  0 L/s  +200 L/s  +400 L/s
    Mill Lateral   0:27:39   none   0:27:39   0:27:09
    Orchard        1:09:09   none   1:09:09   1:06:36
    Sand Hollow    2:26:35   none   2:26:35   2:20:35
    Baker Ditch    3:12:52   none   3:12:52   3:04:48
    Tail End       4:14:52   none   4:14:52   4:04:02

A lag is the hours, minutes and seconds until the flow at the turnout has changed by the threshold.
`none` means that the change is below the threshold, and `>720:00:00` that it's still on its way
after `--hours`.

| Option | Meaning | Default | Limits |
|-|-|-|-|
| `--from`, `--to` | the range of flow changes, in L/s | 100, 500 | ±1,000,000 |
| `--by` | the difference between columns, in L/s | 100 | 1 to 2,000,000 |
| `--threshold` | the change that counts as an arrival, in L/s | 10 | 1 to 1,000,000 |
| `--wave-speed` | how fast a change crosses a pool, in m/s | 1.5 | 0.1 to 20, to two places |
| `--hours` | how long to follow each change | 720 | 1 to 8,760 |
| `--stepper` | `fast` or `reference` | `fast` | |

The exit code is 1 for a mistake in the canal, 2 for a wrong option or a file that can't be read, 3
if the output couldn't be written, and 102 if the table doesn't fit in memory.

## The canal
It's a CSV file, or `-` for standard input, with a row for each pool from the headgate down.

| Column | Meaning | Limits |
|-|-|-|
| `turnout` | the name of the turnout at the pool's downstream end | blank if it has none |
| `length_m` | the pool's length | whole, 1 to 1,000,000 |
| `storage_m2` | m³ stored for each metre of depth | whole, 1 to 100,000,000 |
| `routing` | m³/s over the check for each metre of depth | 0.001 to 1,000, to three places, and at most `storage_m2` |

## The model
A change crosses a pool in length / wave speed, to the nearest second. Each second, the pool then
stores its inflow less its outflow. The outflow is routing / storage times the water stored, to the
nearest L/s, and is the next pool's inflow. All of these count from the steady state before the gate
moved, and routing / storage is a fixed-point number with 40 bits after the point.

Since flows are rounded to whole L/s, some lags are rough. Here's how far off the last turnout's can
be, against the same model with no rounding:

| Change | Threshold | The sample canal | 300 pools |
|-:|-:|-:|-:|
| 100 L/s | 10 L/s | 0.5% early | 0.4% late |
| 11 L/s | 10 L/s | 8% early | 3% early |
| 100 L/s | 1 L/s | 3% early | 20% early |

The model is linear, so a cut has the same lags as a rise. It hasn't been compared with a real canal,
and [NOTES.md](NOTES.md) lists what it assumes.

## The two steppers
The reference stepper (src/reference.stet) advances one second at a time. The fast one
(src/fast.stet) jumps over the seconds in which a pool's inflow and outflow both hold steady.

    $ tmp/canal-lag bench

That times them on made-up canals, on one core, as far as the last arrival. On one machine:

| Pools | Reference | Fast |
|-:|-:|-:|
| 30 | 9 ms | 0.2 ms |
| 100 | 104 ms | 0.7 ms |
| 300 | 1,070 ms | 2.6 ms |

`--change` sets the flow change, which is 500 L/s by default. A bigger one has fewer quiet steps, so
the gain is less. `--pools` sets a canal's size, up to 5,000, but the reference's time grows with its
square: this bench takes about 10 seconds, and `--pools 2000` about 6 minutes.

## Large tables
A table routes each size of change once, on all cores. Where it's quicker, the fast stepper takes 64
changes side by side in vector lanes (src/batch.stet), in strides of as many seconds as pass between
one L/s and the next. The bench doesn't time that, but test/batch_speed.sh does.

For 300 pools and 1,501 columns, from -5,000 to +10,000 L/s, on four cores of a shared machine:

| | Time | Memory |
|-|-:|-:|
| One change at a time | 5.4 s | 7.1 MB |
| In batches, with AVX2 | 0.46 s | 5.6 MB |
| In batches, with AVX-512 | 0.18 s | 5.3 MB |

Changes above 32,767 L/s go one at a time, and so does a canal with a pool whose `storage_m2` is
about 28,000 times its `routing` or more. The lags are the same either way.

## What's proved, and what's tested
Proved, for all pools, flow changes and options within the limits:
- Each column of the table has the reference stepper's lags for its change, entry for entry,
  whichever stepper builds it, in batches or one change at a time.
- Those are the lags of the model above, as src/model.stet writes it in equations. A pool's crossing
  time and routing / storage are rounded to the nearest.
- No fixed-point intermediate overflows, in setting up a pool or in any routing. Two subtractions in
  a batch are meant to wrap, each as a way to compare, and the proofs cover them.
- In every table:
  - Lags never decrease going downstream, and nothing arrives below a pool that it hasn't reached.
  - A change of zero, or any below the threshold, gives no arrival.
  - No lag is shorter than the sum of the crossing times down to that pool.
  - A bigger change never arrives later than a smaller one, whether each is a rise or a cut.
  - A change of at least the threshold arrives, if `--hours` is long enough. No lag is longer than
    the sum, down to that pool, of the crossing times and one time constant for each bit of the
    threshold, which is four at 10 L/s. A pool's time constant is storage / routing, from the
    fixed-point number, rounded up to a second.
- Each row that's read from the file becomes the next pool, with that row's numbers and turnout. So
  the turnouts are in the order of their pools. Finding the rows in the file is only tested.
- The columns are the changes from `--from` to `--to`, in steps of `--by`. The table is built with
  the threshold, wave speed, hours and stepper that were asked for.
- There's a line for each turnout, in that order, with its name and its own pool's lags. Each lag is
  written in hours, minutes and seconds, or as `none` or `>`, under its change's heading.

The proofs take the compiler, the claims of Stet's libraries, and enough memory for granted. They
start from the parsed options and the file's decoded rows, and stop where a line's name and cells
are handed over to be written.

Only tested:
- That the equations say what the words above do. The reference is compared with cases worked by
  hand, a separately written model, and the exact solution for equal pools.
- Reading the file's rows and cells, and noticing a row that stray quotes have hidden.
- Reading the options, the messages and the exit codes.
- Making a name safe to print, padding it, and writing the lines out.
- The bench.
- Speed. test/batch_speed.sh fails unless a change in a batch is 20 times as quick as one alone, or
  8 times with AVX2. It only times the vector code that the machine runs, and is skipped if that has
  neither. test/bench.sh checks that the fast stepper is 10 times as quick as the reference.

Checked at run time:
- That the count of the table's cells doesn't overflow. No memory could hold such a table.
- That the line number in a message about the file is in range.
