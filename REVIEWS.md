# Reviews

## 2027-01-08, at f7a4129

One bug, which is slowness. I found no wrong answer and no panic.

### What I tried
- 30,000 generated factories against a separate model, written for this review: loads, blends, rounding, ties, conserved totals, `--until` and the firing limit. The ending, the clock, the places, the totals and the minute of each firing that took leaf agreed in all of them. `ready` ran on each without a panic.
- About 70 odd nets and intakes: byte-order marks, line endings, repeated and missing columns, an intake pasted twice, the limits of weights and times, Sinhala and Tamil names with joiners, batches named like loads and blends, and wrong `weigh` lines. Also pipes, a link, a full disk, and a report read as a net.
- Loads of 5, 6 and 2,000 batches, and runs of up to 100,000 firings, with and without rounding and large steps.

### Bug 1: a large step that's short of sacks makes the whole run take minutes
A lot of 400 sacks waits with 399 in the store, while 20,000 other batches are rolled:

    cp examples/rolling.net tmp/big.net
    printf 'place store holds batches\nstep lot lasts 1h, priority 1\n  take %s from store\n' \
      "$(seq -f 's%g' -s , 400)" >> tmp/big.net
    { echo batch,arrives,kg,grade,age,place
      seq -f 'B%g,06:00,2000,withered,16h,' 20000
      seq -f 'S%g,06:00,50,fine,20h,store' 399; } > tmp/big.csv
    time tmp/main run tmp/big.net tmp/big.csv

- **Right:** about 2 s. `lot` never fires and nothing in its place changes after 06:00, and the same run without the 399 sacks takes 1.6 s. test/run.sh says that "a large step mustn't slow the others while it waits".
- **Seen:** 4 min 25 s, with nothing printed until the end. The last line is right: `Finished at 22:00+1666, after 80,000 firings.` A lot of 200 with 199 sacks takes 63 s, and 200 takes and 20,000 batches are both sizes that README.md names.
- It needs no priority, nor a lot that never fills. examples/factory.net, with one more step that blends 200 batches from `packed`, took about a minute on 20,000 batches, against 0.4 s without it.
- It takes a large intake to reach minutes. The time grows with the number of firings, so the first 8,000 above take 24 s.

### For the owner to decide
These follow the ticket or NOTES.md, or neither rules them out, but each could hurt a user.
1. **Rounding can lose leaf when the percentages come to less than 100% and nothing puts the `rest`.** To the nearest 1 kg, three shares of 33.33% of 100 kg are 33 kg each, and 1 kg is "put nowhere". With no `weigh` line it's 0.01 kg. NOTES.md allows this, but its rule 6 says that "rounding never loses a gram". Should the rule be reworded, or such a step be refused?
2. **Percentages that come to 100% still give weights that the scales can't read.** This is the open question in NOTES.md, and it comes up in an ordinary step. To the nearest 0.5 kg, 45% and 55% of 68.149 kg are 30.5 kg and 37.649 kg, where the ticket would give 37.5 kg. 99% and 1% of 20.2 kg are 20 kg and 0.2 kg, where the ticket would make no second token. Nothing in the report marks such a share.
3. **A `weigh` line can make a loop endless.** A step takes leaf `where weight >= 1 kg`, puts 20% away and sends the rest back. On 200 kg it finishes after 24 firings. To the nearest 0.5 kg, the last 20% comes to nothing, and the run stops at 100,000 firings with exit code 4. The message doesn't mention rounding.
4. **With an age condition, `or less after` can send every batch in by itself.** Take `200 kg to 250 kg … where age >= 2h, or less after 45m`, with fresh leaf of 20 kg at 06:00 and 200 kg at 06:01. The 20 kg goes in alone at 08:00, a minute before a full load, since its wait ran out before it matched. Should the wait begin when a batch matches?
5. **A load can strand what it cuts.** With `200 kg to 250 kg … where weight >= 50 kg, or less after 45m`, a batch of 280 kg leaves 30 kg that's never loaded. The step is reported as stalled.
6. **One step that takes 200 batches widens every row of the history,** as a large load used to. The factory.net run above prints 576 MB and needs 1.8 GB of memory, against 23 MB and 180 MB. The ticket keeps these rows as they were. Should they be cut short too?
7. **`06:00+0530` in an intake is read as 530 days later,** though it's also how Sri Lanka's time zone is written. `06:00+05:30` is refused.

## 2027-01-08, second review, at 6c6f887

One more bug, which is slowness again. I found no wrong answer and no panic.

### What I tried
- The wording of the reports, which the first review checked only by hand. A new model, written after reading the code, ran 20,000 generated factories, each by `run`, `run --until` and `ready`, for up to 14 firings. Every word and exit code agreed, including the names of parts, waits, marks, what each step lacks, and "one is due".
- 30,000 damaged nets, with words or lines dropped, repeated, swapped or set to their limits. Each one ran, or was refused with its file and line.
- About 35 odd intakes and options: `1,200` as a weight, stray quotes, short and long rows, escape codes, a file cut short, and the ends of `--until` and `--max-firings`.
- Other large shapes: 200 competing steps, 50 loads from one place, 65,535 machines, a step with 200 puts, endless loops, 100,000 Sinhala names, and a million batches. None of those took 20 s.

### Bug 1: a step that takes many tokens from one place takes minutes, even when it's never short
A dryer is filled with all 200 of its trays for each of 5,000 batches:

    { printf 'grades green\nplace shed holds batches\nplace dried holds batches\n'
      printf 'place trays holds 200 machines\nintake goes into shed\n'
      printf 'step dry lasts 25m\n  take leaf from shed\n  put leaf into dried\n'
      seq -f '  take t%g from trays' 200
      seq -f '  put t%g into trays' 200; } > tmp/trays.net
    { echo batch,arrives,kg,grade,age; seq -f 'B%g,06:00,50,green,2h' 5000; } > tmp/trays.csv
    time tmp/main run tmp/trays.net tmp/trays.csv | tail -1

- **Right:** seconds. The trays are all alike, and all there at each firing. With each tray in a place of its own, the same 5,000 firings take 9 s. README.md names a step that takes 200 at once, and 20,000 batches, among its large cases.
- **Seen:** 3 min 54 s. The last line is right: `Finished at 01:20+87, after 5,000 firings.` With 20, 50 and 100 trays it takes 0.4 s, 5 s and 27 s. With 200 trays and 2,000 batches it takes 92 s, and `ready --at 00:00+40` takes as long, though it prints four lines.
- Batches do it too: one firing that blends 1,000 sacks takes 12 s.
- The first review's step was waiting for sacks while others fired. This net has one step, so try both cases on any fix.

### For the owner to decide
1. **A finished run can say that a step's only lack "is due", though the step can never fire.** A step takes `fresh from shed where age <= 1h` and `ripe from shed where age >= 2h`, and two batches come at 06:00, both 30m old. The report says that it lacks only `ripe`, that `one is due at 07:30`, and then `Finished at 06:00, after 0 firings.` By 07:30 nothing is fresh, so a manager would wait in vain. Should the report say so?
2. **Explaining a large stalled step can take a minute.** A step wants 400 fine sacks from a store of 100,000 coarse ones, and a later step wants any of them but has no machine. Nothing fires, yet `run` takes 70 s, against 2 s with the two steps in the other order. With 20,000 batches it takes 14 s, so I haven't counted it as a bug. Do such sizes matter?
3. **A machine that's never put back vanishes without a word, unless a total conserves it.** Take the `put roller` and `conserve` lines out of examples/rolling.net. The run exits with 0, and says only `lacks roller from rollers: none is there`. Lost leaf is shown as "put nowhere". Should a lost machine be too?
4. **A night shift's intake runs out of order.** Rows that arrive at `23:50` and then `00:10` are both on the first day, so the second is rolled nearly a day before the first, with no warning. It has to be written `00:10+1`, which README.md shows only for `--at`.
