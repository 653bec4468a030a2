// Why a run can go by its queues, and not look at the whole floor.
part of run

// Until the next token arrives, the queues have just those that are waiting.
proof fn Run.queues_see_the_floor(self, time: Time) {
  require @now <= time, every due in @on_the_way.items() { due.0 > time }
  claim every id: TokenId { @queues.present.get(id) == @floor.waiting(id, time) }
  claim every step in @net.steps {
    every taken: List<TokenId> {
      @queues.is_way(taken, step, time) == @floor.is_way(taken, step, time)
    }
  }

  claim @queues.is_still(time) == @floor.is_still(@net, time)
}

// A firing doesn't change what was left at an earlier minute.
proof fn Run.past_is_kept(self, later: Floor) {
  require later.follows(@floor, @now)
  claim every minute in 0..@now { not later.stood_still(@net, minute) }
}

// Any other step that could fire is ranked later, and takes no older leaf than its rank says.
proof fn Run.first_ready_is_best(self, ranks: [Rank], at: Int, bid: Bid) {
  require contest.are_in_order(ranks), every rank in ranks { rank.is_honest(@floor, @net, @now) }
  require every step in 0..@net.steps.size {
    if @is_ready(step) {
      any rank in ranks { Int(rank.step) == step }
    }
  }

  require ranks.get(at) == bid.rank, bid.is_honest(@floor, @net, @now)
  require every earlier in ranks[..at] { not @is_ready(Int(earlier.step)) }
  claim contest.is_best(@floor, @net, bid.rank.step, bid.picks, @now)
}
