# Canal Lag Table Builder

When an irrigation canal's headgate is opened or closed, the change takes hours to reach the turnouts
downstream. This command works out how long, so that a ditch rider can be there when the water
arrives. It has two jobs:

- It [builds a lag table](#building-a-lag-table), with each turnout's lag for a range of changes.
- It [makes a plan](#making-a-plan) of the headgate's moves, from the farmers' water orders.

Both rest on a simple model, and some of its lags are rough. Read
[how far to trust them](#how-far-to-trust-the-lags) before you work a canal by them.

The examples all run from the project's top folder, once you have built the program:

    $ stet build -o tmp/canal-lag

## Building a lag table
A canal is a chain of pools, with a check between each and the next. You describe it in a CSV file
that has a row for each pool, from the headgate down. This one has six pools, and the third has no
turnout:

    $ cat samples/highline.csv
    turnout,length_m,storage_m2,routing
    Mill Lateral,2400,14400,12
    Orchard,3100,18600,11.5
    ,900,5000,10
    Sand Hollow,4200,21000,9
    Baker Ditch,2750,12400,7.25
    Tail End,3600,12600,5

| Column | Meaning | Limits |
|-|-|-|
| `turnout` | the name of the turnout at the pool's downstream end | blank if it has none |
| `length_m` | the pool's length | whole, 1 to 1,000,000 |
| `storage_m2` | m³ stored for each metre of depth | whole, 1 to 100,000,000 |
| `routing` | m³/s over the check for each metre of depth | 0.001 to 1,000, to three places, and at most `storage_m2` |

The `table` command prints a line for each turnout, and a column for each change at the headgate:

    $ tmp/canal-lag table samples/highline.csv --from -200 --to 400 --by 200
    turnout       -200 L/s  0 L/s  +200 L/s  +400 L/s
    Mill Lateral   0:27:39   none   0:27:39   0:27:09
    Orchard        1:09:09   none   1:09:09   1:06:36
    Sand Hollow    2:26:35   none   2:26:35   2:20:35
    Baker Ditch    3:12:52   none   3:12:52   3:04:48
    Tail End       4:14:52   none   4:14:52   4:04:02

A lag is the time until the flow at the turnout has changed by the threshold, which is 10 L/s here.
So if the headgate lets in 200 L/s more, the first 10 of them reach Orchard after 1 hour, 9 minutes
and 9 seconds. An entry of `none` means that the change is below the threshold, and `>720:00:00`
means that it's still on its way after `--hours`.

| Option | Meaning | Default | Limits |
|-|-|-|-|
| `--from`, `--to` | the range of flow changes, in L/s | 100, 500 | ±1,000,000 |
| `--by` | the difference between columns, in L/s | 100 | 1 to 2,000,000 |
| `--threshold` | the change that counts as an arrival, in L/s | 10 | 1 to 1,000,000 |
| `--wave-speed` | how fast a change crosses a pool, in m/s | 1.5 | 0.1 to 20, to two places |
| `--hours` | how long to follow each change | 720 | 1 to 8,760 |
| `--stepper` | `fast` or `reference`, which give the same table | `fast` | |

## Making a plan
A plan needs the canal, the headgate's present flow, and a second CSV file with a row for each order:

    $ cat samples/orders.csv
    turnout,change_ls,wanted
    Tail End,200,2027-06-14 08:00
    Tail End,-200,2027-06-15 08:00
    Orchard,150,2027-06-14 06:00
    Baker Ditch,-85,2027-06-14 18:00

| Column | Meaning | Limits |
|-|-|-|
| `turnout` | the turnout's exact name | only one turnout may have it |
| `change_ls` | the change in L/s, negative for a cut | whole, ±1,000,000 |
| `wanted` | when it's wanted, as `YYYY-MM-DD HH:MM` | 2000 to 2099, and every day has 24 hours |

The `plan` command prints two tables:

    $ tmp/canal-lag plan samples/highline.csv samples/orders.csv --flow 2000
    move                change      flow
    2027-06-14 00:30  +200 L/s  2200 L/s
    2027-06-14 03:15  +150 L/s  2350 L/s
    2027-06-14 14:45   -85 L/s  2265 L/s
    2027-06-15 03:30  -200 L/s  2065 L/s

    turnout        change            wanted              move              arrives
    Orchard      +150 L/s  2027-06-14 06:00  2027-06-14 03:15  2027-06-14 05:46:46
    Baker Ditch   -85 L/s  2027-06-14 18:00  2027-06-14 14:45  2027-06-14 18:09:43
    Tail End     +200 L/s  2027-06-14 08:00  2027-06-14 00:30  2027-06-14 07:58:07
    Tail End     -200 L/s  2027-06-15 08:00  2027-06-15 03:30  2027-06-15 08:01:06

The first table has a line for each time at which any order moves, with those orders' sum and the
headgate's flow afterward. The second has a line for each order, from the headgate down, then by
`wanted`, then as in the file.

| Option | Meaning | Default | Limits |
|-|-|-|-|
| `--flow` | the headgate's L/s before the first move | required | 0 to 1,000,000 |
| `--share` | the percentage of an order that its farmer needs | 90 | whole, 50 to 100 |
| `--every` | the minutes between allowed moves, from midnight | 15 | whole, and divides 1,440 |
| `--shift` | when moves are allowed each day, as `HH:MM-HH:MM` | all day | 00:00 to 23:59, holds a multiple of `--every`, and is given only once |
| `--wave-speed`, `--hours`, `--stepper` | as for the table | | |

### How an order is timed
An order for more water is a rise, and one for less is a cut. Each order is worked out alone. Its
need is `--share` percent of its size, rounded up to whole L/s. It arrives at its move plus the
table's lag for that change and turnout, at a threshold that depends on its need:
- A rise's threshold is its need. It moves at the latest allowed time from which it arrives at or
  before `wanted`.
- A cut's threshold is its size less its need, plus 1, so the farmer keeps the need until then. It
  moves at the earliest allowed time from which it arrives at or after `wanted`.
- An order of zero has no move, and shows `none`.

A plan is refused, and none of it is printed, for a bad row, a name that no turnout has or that
several share, a lag beyond `--hours`, or a flow below 0 or above 1,000,000 L/s. The message gives
the order's line or the move's time. An orders file that's empty or has only empty lines is refused
too, but one with only its header gives the two tables' headings.

### Within a working shift
If somebody is at the headgate for only part of the day, give those hours as `--shift`:

    $ tmp/canal-lag plan samples/highline.csv samples/orders.csv --flow 2000 --shift 06:00-18:00
    move                change      flow
    2027-06-13 18:00  +350 L/s  2350 L/s
    2027-06-14 14:45   -85 L/s  2265 L/s
    2027-06-15 06:00  -200 L/s  2065 L/s

    turnout        change            wanted              move              arrives
    Orchard      +150 L/s  2027-06-14 06:00  2027-06-13 18:00  2027-06-13 20:31:46
    Baker Ditch   -85 L/s  2027-06-14 18:00  2027-06-14 14:45  2027-06-14 18:09:43
    Tail End     +200 L/s  2027-06-14 08:00  2027-06-13 18:00  2027-06-14 01:28:07
    Tail End     -200 L/s  2027-06-15 08:00  2027-06-15 06:00  2027-06-15 10:31:06

The shift is the same every day, and includes both of its ends. If the end is before the start, it
runs over midnight, and if they're equal, it's that one time. Moves are still at multiples of
`--every`.

An order whose move is already within the shift keeps it. Otherwise a rise goes back to the last
allowed time before that, and a cut waits for the first one after, which may be on another day. That
holds even if the other way is nearer, since it would leave the farmer short. So Orchard's rise goes
from 03:15 to 18:00 the day before: from 06:00, it would come two and a half hours late.

Both tables show the moves as they'll be made, and the flow's limits apply to those.

### A cut that's overtaken
A rise is moved well ahead of when it's wanted, and a cut less so. Their moves can therefore change
places, and a short break in a farmer's water becomes double water. With a shift, so can a whole
night's break.

    $ printf '%s\n' turnout,change_ls,wanted 'Tail End,-200,2027-06-14 08:00' \
        'Tail End,200,2027-06-14 10:00' | tmp/canal-lag plan samples/highline.csv - --flow 200
    canal-lag: warning: the cut on line 2 is overtaken by a rise at the same turnout
    move                change     flow
    2027-06-14 02:30  +200 L/s  400 L/s
    2027-06-14 03:30  -200 L/s  200 L/s

    turnout     change            wanted              move              arrives
    Tail End  -200 L/s  2027-06-14 08:00  2027-06-14 03:30  2027-06-14 08:01:06
    Tail End  +200 L/s  2027-06-14 10:00  2027-06-14 02:30  2027-06-14 09:58:07

A cut is overtaken if a rise at the same turnout is wanted at or after it, and moves at or before it,
going by the moves as they'll be made. Each such cut gets one warning on standard error, in the
file's order. The moves and both tables stay as they are, and the exit code is still 0. A refused
plan has no warnings.

## Files and exit codes
The canal and the orders are read by the same rules. Either file may be `-` for standard input, but
not both.

A row is one line, and so is the header. A quoted cell may hold commas and doubled quotes, but it
can't run over several lines. A quote that's still open at the end of its line is refused, even in a
note, since two ditto marks would look just the same and hide the rows between them.

In a cell, a point is always a decimal point, and zeros at the end never count. So `1.000` is one,
`900.000` is a whole number, and `1.500` isn't.

A file that's cut short or has lost its line breaks is read as it stands. So a last cell of `150`
that's cut to `15` is taken as 15, and orders that have run into the header's line may pass for a day
with none.

The exit code is 1 for a mistake in the canal or a plan that's refused, 2 for a wrong option or a
file that can't be read, 3 if the output couldn't be written, and 102 if memory runs out.

[NOTES.md](NOTES.md) has the finer rules for files, tables and plans.

## How far to trust the lags
The lags come from this model. A change crosses a pool in its length divided by the wave speed, to
the nearest second. Each second, the pool then stores its inflow less its outflow. The outflow is
routing / storage times the water stored, to the nearest L/s, and is the next pool's inflow. All of
these count from the steady state before the gate moved, and routing / storage is a fixed-point
number with 40 bits after the point. The model is linear, so a cut has the same lags as a rise.

**The model hasn't been compared with a real canal.**

**Some lags are rough, because flows are rounded to whole L/s.** The worst are those whose threshold
is near 1 L/s, or near the size of the change. Here's how far off the last turnout's lag can be,
against the same model with no rounding:

| Change | Threshold | The sample canal | 300 pools |
|-:|-:|-:|-:|
| 100 L/s | 10 L/s | 0.5% early | 0.4% late |
| 11 L/s | 10 L/s | 8% early | 3% early |
| 100 L/s | 1 L/s | 3% early | 20% early |

A plan goes by these lags, so it can show an order on time that wouldn't be:
- A share near 100 gives a rise a threshold near its size, and gives a cut one near 1 L/s, so both
  of their lags are rough.
- A small order's lag is rough even at the default share. On the sample canal, 10 L/s for Tail End is
  planned to come 8 minutes early, but with no rounding it's 30 minutes late.
- On a long canal, the error grows to hours. For the last turnout of 300 pools, at the default
  options, a plan shows +20 L/s and -10 L/s on time. With no rounding, +20 L/s comes 7 hours late,
  and -10 L/s comes nearly 9 hours early.

## Speed
### The two steppers
The reference stepper (src/reference.stet) advances one second at a time. The fast one
(src/fast.stet) jumps over the seconds in which a pool's inflow and outflow both hold steady. The
`bench` command times them on made-up canals, on one core, as far as the last arrival:

    $ tmp/canal-lag bench

These were its times on one machine:

| Pools | Reference | Fast |
|-:|-:|-:|
| 30 | 9 ms | 0.2 ms |
| 100 | 104 ms | 0.7 ms |
| 300 | 1,070 ms | 2.6 ms |

`--change` sets the flow change, which is 500 L/s by default. A bigger one has fewer quiet steps, so
the gain is less. `--pools` sets a canal's size, up to 5,000, but the reference's time grows with its
square: this bench takes about 10 seconds, and `--pools 2000` about 6 minutes.

### Large tables
A table routes each size of change once, on all cores. Where it's quicker, the fast stepper takes 64
changes side by side in vector lanes (src/batch.stet), in strides of as many seconds as pass between
one L/s and the next. The bench doesn't time that, but test/batch_speed.sh does.

A table of 300 pools and 1,501 columns, from -5,000 to +10,000 L/s, took this much on four cores of a
shared machine:

| | Time | Memory |
|-|-:|-:|
| One change at a time | 5.4 s | 7.1 MB |
| In batches, with AVX2 | 0.46 s | 5.6 MB |
| In batches, with AVX-512 | 0.18 s | 5.3 MB |

Changes above 32,767 L/s go one at a time, and so does a canal with a pool whose `storage_m2` is
about 28,000 times its `routing` or more. The lags are the same either way.

### Large plans
A plan routes each distinct change once, on all cores. On four, 100,000 orders of up to 1,000 L/s on
300 pools take about 2 seconds. Each change goes down the whole canal, wherever its turnout is, so
thousands of different large changes can take minutes.

## What's proved
The proofs hold for all pools, flow changes, orders and options within the limits, and `stet prove`
checks them. They leave three gaps:
- They start from the options and rows as they were read, and stop before the text is printed.
- They're about the model, so "never late" and "never early" go by its lags, which
  [can be rough](#how-far-to-trust-the-lags).
- They take the compiler, the claims of Stet's libraries, and enough memory for granted.

### About the lags
- Each column of the table has the reference stepper's lags for its change, entry for entry,
  whichever stepper builds it, in batches or one change at a time.
- Those are the lags of the model, as src/model.stet writes it in equations. A pool's crossing time
  and routing / storage are rounded to the nearest.
- No fixed-point intermediate overflows, in setting up a pool or in any routing. Two subtractions in
  a batch are meant to wrap, each as a way to compare, and the proofs cover them.
- Lags never decrease going downstream, and nothing arrives below a pool that it hasn't reached.
- A change of zero, or any below the threshold, gives no arrival.
- No lag is shorter than the sum of the crossing times down to that pool.
- In one table, a bigger change never arrives later than a smaller one, whether each is a rise or a
  cut.
- A change of at least the threshold arrives, if `--hours` is long enough. No lag is longer than the
  sum, down to that pool, of the crossing times and one time constant for each bit of the threshold,
  which is four at 10 L/s. A pool's time constant is storage / routing, from the fixed-point number,
  rounded up to a second.

### About a table
- Each row that's read from the canal becomes the next pool, with that row's numbers and turnout.
- The columns are the changes from `--from` to `--to`, in steps of `--by`. The table is built with
  the threshold, wave speed, hours and stepper that were asked for.
- There's a line for each turnout, from the headgate down, with its name and its own pool's lags.
  Each is written in hours, minutes and seconds, or as `none` or `>`, under its change's heading.

### About each order of a plan
- Each row that's read from the orders is in the plan exactly once, with that row's change and time,
  for the only turnout that has its name.
- Each rise or cut arrives at its move plus the table's lag for its threshold, with either stepper.
  An order of zero has no move.
- Every move is at an allowed time: a multiple of `--every` that's within the shift. With the
  default of all day, every multiple is allowed, as the lemma `all_day_allows_any` shows.
- A rise is never late, and moves at the last allowed time that gets it there by `wanted`. A cut is
  never early, and moves at the first allowed time that doesn't bring it before `wanted`.
- Taking each order alone, a farmer has at least `--share` percent of a rise from when it's wanted.
  Until a cut is wanted, the farmer still has that share of the water that's to be cut.
- An order whose move would be within the shift anyway keeps that move. Any other rise goes earlier
  and any other cut later, so a farmer may get up to a day of water that wasn't ordered.

### About a whole plan
- A shift that's been read is accepted if it holds a multiple of `--every`, and refused otherwise.
- The orders go from the headgate down, then by `wanted`, then by their lines in the file.
- There's one move for each time at which any order moves, earliest first, with those orders' sum.
  Its flow is `--flow` plus all the orders moved so far, and that's always from 0 to 1,000,000.
- Once the orders have been read, a plan is refused for just two reasons. One is a lag beyond
  `--hours`, and the refusal has that order's line. The other is a flow out of range, and the
  refusal has the first time at which it would be.
- The cuts that are warned of are just the overtaken ones, by the plan's own moves, each once and in
  the order of their lines. A refused plan warns of none.
- The plan is worked out with the flow, share, interval, shift, wave speed, hours and stepper that
  were asked for.

## What's only tested
`stet test --scripts` runs the tests, and they are all that stands behind these:
- The equations say what the model's description does. The reference stepper is compared with cases
  worked by hand, a separately written model, and the exact solution for equal pools.
- The files' headers, rows, cells and line numbers are read rightly. Every line after the header that
  isn't empty is one pool or one order, or else the file is refused.
- No good order is refused as it's read, and an empty orders file is refused.
- Dates, times and shifts are read and written rightly, and so are the options. A second `--shift`
  is refused.
- A plan's two tables are laid out as shown. In both commands, a name is made safe to print and is
  padded, and the lines are written out.
- The messages and warnings have the right words and are written out, and the exit codes are right.
- The bench times both steppers, and test/bench.sh checks that the fast one is 10 times as quick.
- A change in a batch is at least 20 times as quick as one alone with AVX-512, or 8 times with AVX2.
  test/batch_speed.sh only times the vector code that the machine runs, and is skipped if it has
  neither.
- 400,000 orders at one turnout are planned within 30 seconds, which test/warnings.sh checks.

A few things are checked as the program runs, and not proved. The count of a table's cells and the
sum of one time's orders mustn't overflow, though no memory could hold enough to make them. The line
number in a message about a file has to be in range.
