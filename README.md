# teanet

`teanet` shows the manager of a tea factory what will happen to a day's leaf. You describe the factory in a small file called a *net*, and list the day's deliveries in an *intake*. The program runs the intake through the net, and prints each batch's history, the totals that you asked for, and what each stalled step lacks.

A net is a Petri net. It has *places*, which hold *tokens*, and a token is a batch of leaf or an idle machine. It also has *steps*. When all the tokens that a step needs are there together, the step *fires*: it takes them, and puts new ones into places after a delay. If steps compete, the one with the highest priority goes first, and then the one with the leaf that was plucked first.

## Running a day's intake

This net is examples/rolling.net. It has one roller, and one step that uses it.

    # A rolling room. Coarse leaf goes round again until there's too little for a roller.
    grades withered, coarse, fine

    place waiting holds batches
    place rolled holds batches
    place rollers holds 1 machine
    intake goes into waiting

    step roll lasts 30m
      take leaf from waiting where weight >= 50 kg
      take roller from rollers
      put 70% of leaf into rolled as fine
      put rest of leaf into waiting as coarse
      put roller into rollers

    conserve rollers = count of rollers
    total fine_leaf = weight of rolled

An intake is a CSV file with a row for each batch. This one is examples/rolling.csv, in which 200 kg of leaf arrives at 06:00, 16 hours after it was plucked.

    batch,arrives,kg,grade,age
    Uva,06:00,200,withered,16h

From the project's folder, build the program and run the intake through the net:

    stet build -o tmp/teanet
    tmp/teanet run examples/rolling.net examples/rolling.csv

It prints this report:

    Batch histories
      BATCH  START  END    STEP      WAITED  WITH       RESULT
      Uva           06:00  (intake)                     200 kg withered in waiting, 16h old
             06:00  06:30  roll              rollers#1  Uva.1: 140 kg fine in rolled; Uva.2: 60 kg coarse in waiting
      Uva.1         06:30  (made)            Uva        140 kg fine in rolled, 16h30m old
      Uva.2         06:30  (made)            Uva        60 kg coarse in waiting, 16h30m old
             06:30  07:00  roll              rollers#1  Uva.3: 42 kg fine in rolled; Uva.4: 18 kg coarse in waiting
      Uva.3         07:00  (made)            Uva.2      42 kg fine in rolled, 17h old
      Uva.4         07:00  (made)            Uva.2      18 kg coarse in waiting, 17h old

    Places
      waiting  18 kg in 1 batch
      rolled   182 kg in 2 batches
      rollers  1 idle machine

    Totals
      rollers         1  conserved
      fine_leaf  182 kg

    Stalled steps
      roll  lacks leaf from waiting where weight >= 50 kg: Uva.4 weighs 18 kg

    Finished at 07:00, after 2 firings.

The leaf was rolled twice, and each roll split it into two numbered parts. The last 18 kg is too light for the roller, so the step is stalled.

## The commands

These use examples/factory.net, a larger factory that goes from withering to drying.

    tmp/teanet check examples/factory.net
    tmp/teanet run examples/factory.net examples/intake.csv
    tmp/teanet run examples/factory.net examples/intake.csv --until 23:59
    tmp/teanet ready examples/factory.net examples/intake.csv --at 00:10+1

- `check` reads a net and reports its first mistake.
- `run` goes on, past midnight if need be, until nothing more can happen. With `--until`, it stops after that minute.
- `ready` lists the steps that can fire at a minute, with the winner first. It looks after that minute's arrivals and before its firings. `00:10+1` is ten past midnight on the next day.

The exit code is 1 if the run stopped because a conserved total would break, 2 for a mistake in the input, 3 if the output was lost, and 4 if the run needs more firings than `--max-firings`, which is 100,000 unless you set it.

## Writing a net

Each line is one statement. A `#` begins a comment at the start of a line, or after a space or a tab. Outside a comment any other `#` is a mistake, as in `Dust#1` or `30m# slow`. Declare a name before you use it. Names may be in Sinhala or Tamil.

| Statement | Meaning |
|-|-|
| `grades green, fine` | The grades that leaf can have. |
| `place shed holds batches` | A place for leaf. |
| `place rollers holds 2 machines` | A place for idle machines. With no number, it starts empty. |
| `place water holds waste` | A place for weight that leaves the process. No step can take it. |
| `intake goes into shed` | Where batches arrive. |
| `step roll lasts 1h30m, priority 2` | A step, followed by its `take` and `put` lines. Higher priority goes first, and it's 0 if left out. |
| `take a, b from shed` | Takes one token for each name. |
| `take a from shed where grade is green or fine and weight <= 300 kg and age > 2h` | Takes only matching leaf. The comparisons are `<`, `<=`, `>` and `>=`. |
| `take 200 kg to 250 kg of a from shed where grade is fine, or less after 45m` | Takes a load. The `where` and the `, or less after` are optional. |
| `put roller into rollers` | Puts a machine back, or into another place for machines. |
| `put 70% of a into shed as fine` | Puts a share of a batch, with a new grade if there's an `as`. The other shares are `up to 300 kg of a` and `rest of a`, which may be written just `a`. |
| `put a + 50% of b into shed as fine` | Blends shares into one batch. |
| `total best = weight of shed, loft where grade is fine` | A total to print. It's a `count of` or a `weight of` some places, or `weight of everything`. |
| `conserve rollers = count of rollers` | A total that no firing may change. One that would stops the run. |
| `weigh to the nearest 0.5 kg` | Rounds every step's percentages to what the scales can read. A net may have one such line. |

A step can't ask for one machine by name, though the report calls it `rollers#2`. Such a machine needs a place of its own, as in `place big_roller holds 1 machine`.

Whatever a step takes and doesn't put anywhere is gone. The history shows such leaf as "put nowhere". But a machine that's neither put back nor counted in a conserved total is lost without a word.

### Loading by weight

A step can take a weight of leaf, which is called a *load*, in place of one whole batch. This is the step in examples/loading.net:

    step roll lasts 30m
      take 200 kg to 250 kg of leaf from waiting, or less after 45m
      take roller from rollers
      put 70% of leaf into rolled as fine
      put rest of leaf into rolled as coarse
      put roller into rollers

The load is ready when the matching batches weigh 200 kg together, or when any of them has waited for 45 minutes. They go in oldest first, up to 250 kg, and the last is cut if it doesn't all fit. What stays keeps its name, grade, age, turn and wait. `tmp/teanet run examples/loading.net examples/loading.csv` begins:

    Batch histories
      BATCH     START  END    STEP      WAITED  WITH        RESULT
      Uva              06:00  (intake)                      120 kg withered in waiting, 15h old
                       06:10  (loaded)  10m                 50 kg into load.1; 70 kg stays
                       06:45  (loaded)  45m                 70 kg into load.2
      Kandy            06:10  (intake)                      200 kg withered in waiting, 16h old
                       06:10  (loaded)                      200 kg into load.1
      load.1           06:10  (made)            Kandy, Uva  250 kg from waiting, 16h old
                06:10  06:40  roll              rollers#1   load.1.1: 175 kg fine in rolled; load.1.2: 75 kg coarse in rolled
      load.1.1         06:40  (made)            load.1      175 kg fine in rolled, 16h30m old
      load.1.2         06:40  (made)            load.1      75 kg coarse in rolled, 16h30m old
      load.2           06:45  (made)            Uva         70 kg from waiting, 15h45m old
                06:45  07:15  roll              rollers#2   load.2.1: 49 kg fine in rolled; load.2.2: 21 kg coarse in rolled
      load.2.1         07:15  (made)            load.2      49 kg fine in rolled, 16h15m old
      load.2.2         07:15  (made)            load.2      21 kg coarse in rolled, 16h15m old

To `put`, a load is one batch, as old as its oldest leaf. It has no grade, so it needs `as` unless it goes to waste. A step may have several loads, and ordinary takes too, but no other take from a load's place.

The `(made)` row of a load of more than five batches names the first five and counts the others, as in `A, B, C, D, E and 1,995 more`. Each batch still has its `(loaded)` row.

A listed step names all of a load's batches, as in `takes Kandy, 50 kg of Uva, rollers#1`. A step that lacks a load says so like `only 70 kg matches; one is due at 06:45`.

### Rounding to the scales

    weigh to the nearest 0.5 kg

This line applies to every step, and may stand before, between or after them. Each share that's written as a percentage is worked out from the batch or load as it was taken, and rounded by itself to the nearest multiple of that weight. Exactly half-way goes up. So 45% of 991 kg is 446 kg. That goes for waste too, and a blend's shares are rounded before they're added. A share that comes to nothing makes no token.

Conditions, totals and the marks on listed steps go by the rounded weights. Deliveries, `up to` shares and what goes into a load aren't rounded, and `rest` is whatever is left.

Rounding never makes leaf, and loses none of a batch whose shares include its rest or come to 100%. So two kinds of share may be a weight that the scales can't read. These examples are to the nearest 1 kg:
- No share gets more than the earlier ones have left. Two halves of 101 kg are 51 kg and 50 kg, and 60% of 0.9 kg is 0.9 kg.
- If a batch's percentages come to 100% and no `put` has its rest, the share that reaches 100% gets all that's left, even if it would have rounded to nothing. Two halves of 100.8 kg are 50 kg and 50.8 kg. Add a `put rest of` to get 50 kg, 50 kg and 0.8 kg.

If a batch's percentages come to less than 100% and no `put` has its rest, what the rounded shares leave is "put nowhere". Three shares of 33.33% of 100 kg are 33 kg each, and 1 kg is gone.

A `weigh` line can make a loop endless, because the share that leaves the loop may round to nothing while the rest goes round again. Such a run stops at `--max-firings`.

## Writing an intake

An intake has the columns `batch`, `arrives`, `kg`, `grade` and `age`, where `age` is the time since plucking when the batch arrives. An optional `place` column starts a batch somewhere other than the intake's place.

Rows may come in any order, and a time with no `+` day is on the first day. But such a time is refused if it's more than 18 hours before the arrival on the row just above. So after `23:50`, write `00:10+1` for that night, or `00:10+0` for the night before. A jump back of 18 hours or less is read as written, with no warning: `05:00` below `23:00` is the morning of the same day. A time with its day written may go back any distance.

Times have no zone, in an intake or in an option. What follows `+` is always a number of days, even in `+1000`. A day that begins with 0, other than `+0` itself, is refused, so `06:00+0530` is a mistake.

## Reading a report

Each row of a batch's history names everything else that the step took. So a step that takes hundreds of batches widens the whole history, which a load of as many doesn't.

Totals include what's still due, which is the deliveries that haven't come and whatever a running step will put. So a busy roller still counts. The report says how much of a total is still due.

A firing that would change a conserved total stops the run before it takes anything, so the report shows the totals still whole. Where `ready` or a stopped run lists the steps that can fire, each one is marked if firing it next would stop the run, whether or not it's the winner. Its row then ends like `takes Kandy, rollers#1; would change the conserved total rollers from 2 to 1`. The mark is only a warning, so the step keeps its place in the list, and the exit code is the same.

A step that can't fire is *stalled* if one of its places holds leaf that it wants, or that no step wants. Otherwise it's *idle*. Either way, it has a row for each take that it lacks, which may end like `one is due at 07:30`. That speaks of that take alone, and doesn't promise that the step will fire: it may lack something else by then. In a report that ends with "Finished" no step will ever fire again, so there it reads `one is due at 07:30, but the step can't fire then`.

## What's proved

These rules are proved for every net and intake. Apart from the last two, the proofs begin once the files and options have been read, and stop before the report is written. They don't show that the program is quick, or that it can't crash.

**Taking**
- A step takes all its tokens together and no others, or else changes nothing. No token is taken twice, though the part of a batch that a load leaves behind can be taken later.
- A step only takes tokens that are waiting in the places that it names, and that match its weight, grade and age.

**Loading**
- A load is ready exactly when its matching batches together reach its lower weight, or one of them has waited for the `or less after` time.
- A load has at least one batch, is never over its upper weight, and is only under its lower weight if one of its batches has waited that long.
- Batches go in oldest first. A load leaves no matching leaf behind while it has room, and none that's older than leaf it took.
- Each gram of a loaded batch is either in the load or stays. Only the last batch of a full load is cut. What stays is in its place at once, with its grade, age and wait.
- To `put`, a load is one batch, as old as its oldest leaf. The rules below count it as one.

**Which step fires**
- The step that fires has the highest priority of all that could. No step of that priority could have fired with older leaf, whichever tokens it chose.
- No minute of a run passes with a step standing still while its loads are ready and its other leaf and machines are there.
- `ready` finds exactly the steps whose loads are ready and whose tokens are there, even those that a conserved total would then refuse. It looks before anything fires in that minute, and puts the winner first.

**Putting**
- Each `put` makes one token, unless its shares come to nothing. A step makes no others, apart from what stays of a cut batch.
- That token reaches the place named when the step's delay is over, and weighs what its shares come to. Leaf keeps its grade unless `as` gives it another.
- No firing adds weight to the factory. If a step's shares of each batch include its rest or come to 100%, the firing doesn't lose a gram either, however it splits, blends and rounds. Any other step can lose leaf, and rounding can make it lose more.
- A machine comes back at most once, and only from a firing that took it.
- A run records just which batches went into each part or blend, and how much each gave. The part or blend is exactly as old as the oldest of them.

**Rounding**
- With a `weigh` line, each percentage is rounded to the nearest multiple of that weight, and half-way goes up. The only exceptions are the two under "Rounding to the scales", where the rounded shares wouldn't add up.
- With no `weigh` line, the running total of a batch's percentages is rounded down to a gram.
- Rounding never touches a delivery's weight, what goes into a load, or a batch that's split only by `up to` and `rest`.

**Conserved totals**
- No firing changes a conserved total, and a firing is only refused if it would. So a run ends with the conserved totals that it began with. Nothing fires after a refusal.
- A listed step earns its mark exactly when firing it with those tokens would be refused. The mark and the refusal both name the first total in the net that would change.

**How a run starts and ends**
- A run starts with the intake's batches, as many idle machines as each place declares, and nothing else.
- A run is finished exactly when every token has arrived, every firing has ended, and no step can ever fire again. Its clock then stands at the last arrival or the end of the last firing, whichever is later.
- A run is only cut off at `--until`, when nothing more can fire in that minute and something is still to come.
- A run never fires more often than `--max-firings`, and only stops there if another step can fire.

**Reading a net**
- No step that's accepted takes anything else from a load's place.
- A comment begins at the first `#` that starts the line or follows a space, so it never cuts a word short.

## What's only tested

None of these is proved:
- Reading nets, intakes and options, apart from the two rules above. That includes refusing a misplaced `#`, and the day that a time is on.
- How ties between steps are broken, and the order in which `ready` lists the steps after the winner.
- Which of several matching tokens each `take` gets, and the order in which equally old batches go into a load.
- That what stays of a cut batch keeps its name and its turn.
- That a load weighs at least a gram, though the program checks this on every firing.
- Which tokens a total counts, and what each adds to it.
- The names of parts and machines, and what a stalled step is said to lack.
- The exit code and all that's printed, including that a mark is on the right row with the right figures.

The tests generate small factories, with and without loads and rounding. For each, they compare the exit code and every word of the reports of `run` and `ready` with a slow, plain model that tries every choice at every minute.

Scripts give the built program these large cases, one at a time: 20,000 batches, a step that takes 200 trays 5,000 times, a blend of 1,000 sacks, a load of 100,000 batches, and a batch that fills 100,000 loads, with and without rounding. They also time lots of 400 sacks, with six mixes of conditions. Taking those from one place is compared with taking them from 400, and a run beside a lot that's short or filling is compared with one whose store is empty.

To check all of this yourself, run `stet prove --thorough` and then `stet test --thorough --scripts`.
