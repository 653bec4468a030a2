// The waiting tokens that one take could use, oldest first. With a queue for each take, finding a
// step's tokens doesn't get slower as leaf that it doesn't want piles up.
import sorted { SortedMap }
import ./condition { AgeRange }
import ./floor { Token, TokenId }
import ./net { Take }
import ./units { Time }

// When the leaf was plucked, when the token reached its place, and its id. Machines all count as
// plucked at 0, so the one that has been idle longest comes first.
pub type Position = (Time, Time, Int)

// Age changes as a token waits, so `waiting` has tokens of every age, and `ages` picks a range.
pub type Queue { wanted: Take, ages: AgeRange, waiting: SortedMap<Position, TokenId> }

pub fn Queue.new(wanted: Take) -> Queue {
  Queue { wanted, ages: condition.age_range(wanted.conditions), waiting: SortedMap.new() }
}

pub fn position(id: TokenId, token: Token) -> Position {
  (token.content.leaf()?.plucked else 0, token.arrives, Int(id))
}

// Returns a position that's after all leaf plucked before `plucked`, and before all other leaf.
fn start_of(plucked: Time) -> Position { (plucked, Int.min_value(), 0) }

// Adds a token that has just arrived, if it's one that this take wants at some age.
pub fn Queue.offer(edit self, id: TokenId, token: Token) {
  if token.place != @wanted.place { return }

  is_suitable = @wanted.conditions.all(condition => {
    condition is :age(_, _)
      or token.content is :batch(leaf) and condition.holds(leaf, token.arrives)
  })

  if is_suitable { _ = @waiting.put(position(id, token), id) }
}

pub fn Queue.remove(edit self, id: TokenId, token: Token) {
  if token.place == @wanted.place { _ = @waiting.remove(position(id, token)) }
}

// Returns the first `count` tokens that match now, or all of them if there are fewer.
pub fn Queue.first(self, count: Size, now: Time) -> List<TokenId> {
  var entries = @waiting.iter()
  if @ages.oldest is some(oldest) { entries = entries.at_least(start_of(now - oldest)) }
  if @ages.youngest is some(youngest) { entries = entries.less_than(start_of(now - youngest + 1)) }

  var ids = List<TokenId>()
  while ids.size < count and entries.next() is some(entry) { ids.push(entry.value) }
  ids
}

// Returns the next time after `now` at which a waiting batch becomes old enough for this take.
pub fn Queue.next_ripening(self, now: Time) -> Time? {
  youngest = try @ages.youngest
  var too_young = @waiting.iter().at_least(start_of(now - youngest + 1))
  (try too_young.next()).key.0 + youngest
}
