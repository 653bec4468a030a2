// Why a few candidates for each take are as good as all the tokens.
part of queues

spec fn Queues.are_candidates(
  self,
  candidates: Candidates<TokenId>,
  step: Step,
  time: Time,
) -> Bool {
  candidates.group_of_take.size == step.takes.size and every at, wanted in step.takes {
    @are_first(candidates.of_take(at), step.takes.size, wanted, time)
  }
}

// Whether `options` are the oldest `count` tokens that suit a take, or all of them.
pub spec fn Queues.are_first(
  self,
  options: [TokenId],
  count: Int,
  wanted: net.Take,
  time: Time,
) -> Bool {
  (every id in options {
    @present.get(id) is some(token) and token.suits(wanted, time)
  })
    and (every at, id in options {
      every earlier in 0..at {
        options[earlier] != id
          and plucked(@present.get(options[earlier])) <= plucked(@present.get(id))
      }
    })
    and every id: TokenId {
      if @present.get(id) is some(token) and token.suits(wanted, time) and not options.has(id) {
        options.size == count
          and every given in options { plucked(@present.get(given)) <= plucked(token) }
      }
    }
}

// A take whose token isn't a candidate has more candidates than there are other takes, so it can
// change to one that's free. The first `done` takes already have candidates.
proof fn Queues.candidates_are_enough(
  self,
  way: [TokenId],
  done: Int,
  candidates: Candidates<TokenId>,
  step: Step,
  time: Time,
) {
  require @are_candidates(candidates, step, time), @is_way(way, step, time)
  require 0 <= done <= way.size, every at in 0..done { candidates.of_take(at).has(way[at]) }
  decreases way.size - done
  claim any found: List<TokenId> { matching.is_way(found, candidates) }

  if done == way.size {
    prove matching.is_way(way, candidates)  // Every take has a candidate now.
  } else if candidates.of_take(done).has(way[done]) {
    @candidates_are_enough(way, done + 1, candidates, step, time)
  } else if candidates.of_take(done).first_where(id => not way.has(id)) is some(free) {
    @candidates_are_enough(way.with_item_at(done, free), done + 1, candidates, step, time)
  } else {
    pigeonhole(candidates.of_take(done), id => id, way)
  }
}

// Each take's first candidate is its oldest, and some take gets it.
proof fn Queues.gets_the_oldest(
  self,
  chosen: [TokenId],
  candidates: Candidates<TokenId>,
  step: Step,
  time: Time,
) {
  require @are_candidates(candidates, step, time)
  require matching.is_way(chosen, candidates)
  require every at, id in chosen {
    every better in matching.better_than(id, candidates.of_take(at)) { chosen.has(better) }
  }

  claim @has_oldest(chosen, step, time)
}

// The takes that are short would each need a different one of the shortage's tokens.
proof fn Queues.shortage_leaves_no_way(self, way: [TokenId], step: Int, time: Time) {
  require 0 <= step < @steps.size
  require @by_step[step].shortage is some(shortage)
    and shortage.tokens.size < shortage.needed
    and units.is_between(shortage.from, time, shortage.until)
  claim not @is_way(way, @steps[step], time)

  step_queues = @by_step[step]
  if step_queues.shortage is some(shortage) and @is_way(way, @steps[step], time) {
    short =
      range_list(0, way.size).filter(at => shortage.short_groups.has(step_queues.group_of_take[at]))
    prove short.size == shortage.needed
    prove every at in short {
      step_queues.by_group[step_queues.group_of_take[at]].can_give(way[at], time)
    }

    prove every at in short { shortage.tokens.has(way[at]) } by {
      prove shortage.short_groups.has(step_queues.group_of_take[at])
      prove step_queues.by_group[step_queues.group_of_take[at]].gives_only(
        shortage.tokens, shortage.from, shortage.until,
      )
    }

    prove every at in short { shortage.tokens.keys().has(way[at]) }
    prove short.all_distinct(at => at)
    prove short.all_distinct(at => way[at])
    pigeonhole(short, at => way[at], shortage.tokens.keys())
  }
}
