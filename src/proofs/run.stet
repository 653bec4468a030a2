// Why a run can go by its queues, and not look at the whole floor.
part of run

// Until the next token arrives, the queues have just those that are waiting.
proof fn Run.queues_see_the_floor(self, time: Time) {
  require @now <= time, every due in @on_the_way.items() { due.0 > time }
  claim every id: TokenId { @queues.present.get(id) == @floor.waiting(id, time) }
  claim every step in @net.steps {
    every taken: List<TokenId> {
      @queues.is_way(taken, step, time) == @floor.is_way(taken, step, time)
    }
  }

  claim @queues.is_still(time) == @floor.is_still(@net, time)
}

// A firing doesn't change what was left at an earlier minute.
proof fn Run.past_is_kept(self, later: Floor) {
  require later.follows(@floor, @now)
  claim every minute in 0..@now { not later.stood_still(@net, minute) }
}
