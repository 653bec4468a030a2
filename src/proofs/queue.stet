// Why a range of a queue has just the tokens that match.
part of queue

spec fn Queue.lists(self, id: TokenId) -> Bool {
  any entry in @waiting.entries() { entry.value == id and entry.key.plucked == @plucked(id) }
}

proof fn Queue.gives_by_age(self, id: TokenId, time: Time) {
  require Int.min_value() <= time <= Int.max_value()
  claim @can_give(id, time) == (@lists(id) and @filter.ages.has(time - @plucked(id)))

  if @present.get(id) is some(token) {
    prove @lists(id) == suits_but_for_age(token, @wanted())
    leaf = if token.content is :batch(own) {
      own
    } else {
      Leaf { grams: 0, grade: "", plucked: Int.max_value() }
    }

    prove @filter.ages.has(time - leaf.plucked) == every condition in @wanted().conditions {
      if condition is :age(_, _) { condition.is_met_by(leaf, time) }
    }
  }
}

proof fn Queue.range_has_the_matches(self, matches: [sorted.Entry<Position, TokenId>], now: Time) {
  require Int.min_value() <= now <= Int.max_value()
  require every entry in matches {
    sorted.has_entry(@waiting.entries(), entry) and @filter.ages.has(now - entry.key.plucked)
  }

  require every entry in @waiting.entries() {
    if @filter.ages.has(now - entry.key.plucked) { sorted.has_entry(matches, entry) }
  }

  claim every entry in matches {
    @can_give(entry.value, now)
      and entry.key.plucked == @plucked(entry.value)
      and @present.get(entry.value) is some(token)
      and entry.key == position(entry.value, token)
  }

  claim every id: TokenId {
    if @can_give(id, now) {
      any entry in matches { entry.value == id }
    }
  }

  prove every id: TokenId {
    if @can_give(id, now) {
      any entry in matches { entry.value == id }
    }
  } by {
    @gives_by_age(id, now)
  }
}

proof fn Queue.prefix_is_oldest(self, ids: [TokenId], matches: [sorted.Entry<Position, TokenId>]) {
  require sorted.is_ascending(matches), ids.size <= matches.size
  require every entry in matches { entry.key.plucked == @plucked(entry.value) }
  require every entry in matches {
    @present.get(entry.value) is some(token) and entry.key == position(entry.value, token)
  }

  require every at, id in ids { id == matches[at].value }
  claim every at, id in ids {
    every earlier in 0..at {
      ids[earlier] != id and @plucked(ids[earlier]) <= @plucked(id)
    }
  }

  claim every at, entry in matches {
    if at < ids.size {
      ids.has(entry.value)
    } else {
      every given in ids { @plucked(given) <= @plucked(entry.value) }
    }
  }
}
