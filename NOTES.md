# Notes

## Open questions
SPEC.md is a short brief. These are the readings that were chosen, and the owner may want others.

- **What is the "oldest leaf"?** The leaf that was plucked first, not the batch that has queued longest. A blend is as old as its oldest part.
- **Does a high-priority step hold a machine for leaf that hasn't come yet?** No. Priority only decides among steps that can fire at that minute.
- **When does a broken total stop the run?** When the firing would start, before it takes anything. The report then shows the factory with its totals still whole.
- **Does the run end at midnight?** No. Withering alone takes most of a day, so the day's intake is followed until nothing more can happen, unless `--until` says otherwise.
- **What if leaf goes round a loop forever?** The brief gives no limit, but such a run would fill the memory. It stops after 100,000 firings and says so, and `--max-firings` changes that number.
- **Can a step "fire" if that would break a conserved total?** Yes. `ready` lists any step whose tokens are there, with no warning, and exits with 0. It could mark such a step, or leave it out.
- **Should a total that isn't conserved count what's still due?** It does. So at `--until`, made tea includes what's in the dryer, and the report says how much that is. It could count only what has arrived.
- **What does a step lack, if either of two takes could have its one batch?** A token for the later take. So it may be told that it lacks fine leaf, and fire sooner because other leaf comes for the earlier take. The report could name both.
- **Can a step ask for one machine by name?** No. In `take roller from rollers#2`, the `#` begins a comment, so it takes any roller. A `#` inside a word could be refused.

## Rules that must always hold
1. A step takes all its tokens together, or takes none.
2. No batch or machine is taken twice.
3. A step only takes tokens that are in the place it names, and that match its weight, grade and age.
4. Among steps that can fire, the highest priority goes first, and then the one with the oldest leaf.
5. No firing changes a conserved total. One that would stops the run.
6. Splitting and blending never make leaf out of nothing, and rounding never loses a gram.
7. No step stands still while the leaf and machines that it needs are there.
8. What a firing makes reaches the place named, after the step's delay. A machine comes back at most once.
9. A run is only called finished when nothing more can happen, and only cut off when something will.

## Other rules
- Steps that tie on priority and oldest leaf go in the order of the net. One that takes no leaf goes after those of its priority that do.
- Each `take` in turn gets the oldest matching leaf that leaves enough for the later ones. Among equals, and among machines, the token that has waited longest goes first, and then the one that was listed or made first.
- A step can be under way many times at once. Only its tokens, such as machines, limit it.
- Conditions are judged as a step starts. Leaf goes on aging inside a step.
- A run finishes at the last minute at which a token arrives or a step ends, even a step that puts nothing. Leaf that only gets older isn't "more to come", unless that will let a step fire.
- What a step of `0m` makes competes in the same minute.
- What a step takes and doesn't put anywhere is gone. The history shows such leaf as "put nowhere".
- A row of a batch's history shows only what became of that batch: its own parts, waste and loss, and the whole of any blend that it went into.
- Percentages are of the batch as it was taken, and their running total is rounded down to a gram. A share of no grams makes no token. One batch can't be split both by percentages and by `up to`.
- Totals include what's still due: deliveries that haven't come, and what a running step will put. So a busy roller still counts.
- A step that can't fire is *stalled* if one of its places holds leaf that it wants, or that no step wants. Otherwise it's *idle*.
- "One is due" promises each of a step's takes a different token, and never one that its other takes need. Another step may still get that token first.
- `ready` looks after that minute's arrivals and before its firings.
- The parts of Uva are named Uva.1, Uva.2 and so on, blends blend.1, and machines rollers#1.
- A net's lines end with LF or CR LF. Any other kind of line break in the middle of one is a mistake, even in a comment.
- A name is the same whether a vowel sign or an accent was typed as one character or two. Capitals count, and spaces around a cell don't.
- Weights are whole grams and times whole minutes. An intake weighs at most a million tonnes, a written time is at most 10,000 days, and a place starts with at most 65,535 machines.
