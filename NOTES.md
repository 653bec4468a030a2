# Notes

## Rules that must always hold
1. A step takes all its tokens together, or takes none.
2. No batch or machine is taken twice. What a load leaves of a batch hasn't been taken.
3. A step only takes tokens that are in the place it names, and that match its weight, grade and age.
4. Among steps that can fire, the highest priority goes first, and then the one with the oldest leaf.
5. No firing changes a conserved total. One that would stops the run.
6. Splitting and blending never make leaf out of nothing. Rounding never loses a gram of a batch whose shares include its rest or come to 100%.
7. No step stands still while its loads are ready and the other leaf and machines that it needs are there.
8. What a firing makes reaches the place named, after the step's delay. A machine comes back at most once.
9. A run is only called finished when nothing more can happen, and only cut off when something will.
10. No word of a net is cut short by a comment. It's read whole, or the net is refused.
11. A listed step is marked exactly when firing it with those tokens would stop the run for a conserved total.
12. A load is never empty or over its second weight, and is only under its first once the wait is over.
13. A load leaves no matching leaf behind while it has room, and none that's older than leaf it took.
14. Each gram of a loaded batch is either in the load or stays. None is lost or taken twice.
15. Rounding never touches a delivery's weight, an `up to` share, or how much goes into a load.
16. Only a net with a `weigh` line has its shares rounded to the scales.
17. An accepted time is on the day that's written, or on the first day if none is. No day is guessed.
18. A finished report never says that something is due without saying that the step can't fire then.

## Other rules
- The "oldest leaf" is the leaf that was plucked first, not the batch that has queued longest. A blend is as old as its oldest part.
- Priority only decides among steps that can fire at that minute. No step holds a machine for leaf that hasn't come yet.
- Steps that tie on priority and oldest leaf go in the order of the net. One that takes no leaf goes after those of its priority that do.
- Each `take` in turn gets the oldest matching leaf that leaves enough for the later ones. Among equals, and among machines, the token that has waited longest goes first, and then the one that was listed or made first.
- A step can be under way many times at once. Only its tokens, such as machines, limit it.
- Conditions are judged as a step starts. Leaf goes on aging inside a step.
- A run doesn't end at midnight. The day's intake is followed until nothing more can happen, unless `--until` says otherwise.
- A run that needs more than 100,000 firings, as an endless loop does, stops there and says so. `--max-firings` changes that number.
- A firing that would change a conserved total stops the run before it takes anything, so the report shows the totals still whole. If it would change several, the first in the net is named.
- A step that would change a conserved total still "can fire". Wherever such steps are listed, each is judged as if it fired next, and marked with the total and amounts that the "Stopped at" line would give. The mark doesn't affect their order, their count or the exit code.
- A run finishes at the last minute at which a token arrives or a step ends, even a step that puts nothing. Leaf that only gets older, or waits longer, isn't "more to come", unless that will let a step fire.
- What a step of `0m` makes competes in the same minute.
- What a step takes and doesn't put anywhere is gone. The history shows such leaf as "put nowhere".
- A row of a batch's history shows only what became of that batch: its own parts, waste and loss, and the whole of any blend that it went into.
- Percentages are of the batch as it was taken. With no `weigh` line, their running total is rounded down to a gram. A share of no grams makes no token. One batch can't be split both by percentages and by `up to`.
- With a `weigh` line, each percentage is rounded by itself from its exact weight, with two exceptions that keep rule 6. The later share bears the difference, since the last one drawn off is whatever is on the table. No share gets more than the earlier ones have left. And if a batch's percentages come to 100% and no `put` has its rest, the share that reaches 100% gets all that's left, even if it would have rounded to nothing.
- If a batch's percentages come to less than 100% and no `put` has its rest, what the rounded shares leave is "put nowhere".
- A `weigh` line may stand before, between or after the steps. Like any other statement, it ends the step above it, so it can't stand among a step's `take` and `put` lines.
- Totals include what's still due: deliveries that haven't come, and what a running step will put. So a busy roller still counts, and at `--until`, made tea includes what's in the dryer. The report says how much is still due.
- A step that can't fire is *stalled* if one of its places holds leaf that it wants, or that no step wants. Otherwise it's *idle*.
- If either of two takes could have a step's one batch, the step is said to lack a token for the later take. It may still fire sooner, if other leaf comes for the earlier one.
- "One is due" promises each of a step's takes a different token, and never one that its other takes need. Another step may still get that token first.
- `ready` looks after that minute's arrivals and before its firings.
- The parts of Uva are named Uva.1, Uva.2 and so on, blends blend.1, and machines rollers#1.
- What stays of a cut batch is judged by its new weight from then on, so it may stop matching the load that cut it.
- Only a batch that matches at that minute can end a load's wait, but all its time in the place counts, even from before it matched. A batch that a step puts back begins a new wait.
- A load's "one is due" allows for leaf that will be too old by then. It doesn't allow for other steps, or for what else its own step lacks.
- The `(made)` row of a load of more than five batches names the first five, in loading order, and counts the others. No other list of names is cut short.
- A load's line has one name. A second would be another take from its place.
- A step can't ask for one machine by name.
- In a net, `#` begins a comment only at the start of a line, or after any space that separates words, such as a tab or a no-break space. Outside a comment, any other `#` is a mistake. A batch in an intake may have one in its name.
- A net's lines end with LF or CR LF. Any other kind of line break in the middle of one is a mistake, even in a comment.
- A name is the same whether a vowel sign or an accent was typed as one character or two. Capitals count, and spaces around a cell don't.
- An intake's blank rows don't count as "the row just above". A time that's refused for want of a day is offered with `+0`, and with the first day on which it's no more than 18 hours before that row. So `00:10` below `23:50+2` is offered `00:10+3`.
- Weights are whole grams and times whole minutes. An intake weighs at most a million tonnes, a written time is at most 10,000 days, and a place starts with at most 65,535 machines.
