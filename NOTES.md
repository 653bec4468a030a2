# Notes

## Open questions
SPEC.md is a short brief. These are the readings that were chosen, and the owner may want others.

- **What is the "oldest leaf"?** The leaf that was plucked first, not the batch that has queued longest. A blend is as old as its oldest part.
- **Does a high-priority step hold a machine for leaf that hasn't come yet?** No. Priority only decides among steps that can fire at that minute.
- **When does a broken total stop the run?** When the firing would start, before it takes anything. The report then shows the factory with its totals still whole.
- **Does the run end at midnight?** No. Withering alone takes most of a day, so the day's intake is followed until nothing more can happen, unless `--until` says otherwise.
- **What if leaf goes round a loop forever?** The brief gives no limit, but such a run would fill the memory. It stops after 100,000 firings and says so, and `--max-firings` changes that number.

## Rules that must always hold
1. A step takes all its tokens together, or takes none.
2. No batch or machine is taken twice.
3. A step only takes tokens that are in the place it names, and that match its weight, grade and age.
4. Among steps that can fire, the highest priority goes first, and then the one with the oldest leaf.
5. No firing changes a conserved total. One that would stops the run.
6. Splitting and blending never make leaf out of nothing, and rounding never loses a gram.
7. No step stands still while the leaf and machines that it needs are there.
