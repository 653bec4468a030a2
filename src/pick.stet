// What one take of a step gets: a whole token, or a load.
import ./floor { TokenId }
import ./units { Grams }

// `batches` are in loading order. Only the last can be cut, and `stays` is what didn't fit of it.
pub data Load { batches: List<TokenId> = [], grams: Grams = 0, stays: Grams = 0 }

// Returns what stays of one of the load's batches.
pub fn Load.left_of(self, id: TokenId) -> Grams {
  if @batches.last() == id { @stays } else { 0 }
}

pub type Pick = whole(TokenId) | load(Load)

pub spec fn Pick.tokens(self) -> [TokenId] {
  match self {
    :whole(id) => [id]
    :load(load) => load.batches
  }
}

pub spec fn tokens_in(picks: [Pick]) -> [TokenId] { picks.flat_map(pick => pick.tokens()) }

pub fn ids_of(picks: [Pick]) -> List<TokenId> {
  claim result == tokens_in(picks)

  var ids = List<TokenId>()
  for pick in picks {
    match pick {
      :whole(id) => ids.push(id)
      :load(load) => ids.extend(load.batches)
    }
  }

  ids
}
