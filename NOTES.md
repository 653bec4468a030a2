# Notes

## Rules that must always hold
1. A step takes all its tokens together, or takes none.
2. No machine, and no gram of leaf, is taken twice. Each gram of a loaded batch is either in the load or stays to be taken later.
3. A step only takes tokens that are in the place it names, and that match its weight, grade and age.
4. Among steps that can fire, the highest priority goes first, and then the one with the oldest leaf.
5. No step stands still while its loads are ready and the other leaf and machines that it needs are there.
6. What a firing makes reaches the place named, after the step's delay. A machine comes back at most once.
7. No firing changes a conserved total. One that would stops the run, and a listed step is marked exactly when firing it with those tokens would do so.
8. Splitting and blending never make leaf out of nothing. Rounding never loses a gram of a batch whose shares include its rest or come to 100%.
9. Only percentages are rounded to the scales, and only in a net with a `weigh` line.
10. A load is never empty or over its second weight, and is only under its first once the wait is over. It leaves no matching leaf behind while it has room, and none that's older than leaf it took.
11. A run is only called finished when nothing more can happen, and only cut off when something will.
12. A finished report never says that something is due without saying that the step can't fire then.
13. An accepted time is on the day that's written, or on the first day if none is. No day is guessed.
14. No word of a net is cut short by a comment. It's read whole, or the net is refused.

## Other rules

**Which step fires**
- Priority only decides among steps that can fire at that minute. No step holds a machine for leaf that hasn't come yet.
- Steps that tie on priority and oldest leaf go in the order of the net. One that takes no leaf goes after those of its priority that do.
- Each `take` in turn gets the oldest matching leaf that leaves enough for the later ones. Among equals, and among machines, the token that has waited longest goes first, and then the one that was listed or made first.
- A step can be under way many times at once. Only its tokens, such as machines, limit it.
- Conditions are judged as a step starts. Leaf goes on aging inside a step.
- What a step of `0m` makes competes in the same minute.

**Loads**
- What stays of a cut batch is judged by its new weight from then on, so it may stop matching the load that cut it.
- Only a batch that matches at that minute can end a load's wait, but all its time in the place counts, even from before it matched. A batch that a step puts back begins a new wait.

**Reports**
- A row of a batch's history shows only what became of that batch: its own parts, waste and loss, and the whole of any blend that it went into.
- The parts of Uva are numbered Uva.1, Uva.2 and so on through all its splits, and blends are blend.1 and so on.
- If either of two takes could have a step's one batch, the step is said to lack a token for the later take. It may still fire sooner, if other leaf comes for the earlier one.
- "One is due" promises each of a step's takes a different token, and never one that its other takes need. Another step may still get that token first. For a load, it allows for leaf that will be too old by then.

**Nets and intakes**
- One batch can't be split both by percentages and by `up to`.
- A `weigh` line ends the step above it, like any other statement, so it can't stand among a step's `take` and `put` lines.
- Any space that separates words may come before a comment's `#`, even a no-break space. A batch in an intake may have a `#` in its name.
- A net's lines end with LF or CR LF. Any other kind of line break in the middle of one is a mistake, even in a comment.
- A name is the same whether a vowel sign or an accent was typed as one character or two. Capitals count, and spaces around a cell don't.
- An intake's blank rows don't count as "the row just above". A time that's refused for want of a day is offered with `+0`, and with the first day on which it's no more than 18 hours before that row. So `00:10` below `23:50+2` is offered `00:10+3`.
- Weights are whole grams and times whole minutes. An intake weighs at most a million tonnes, a written time is at most 10,000 days, and a place starts with at most 65,535 machines.
