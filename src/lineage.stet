// Follows each batch from token to token, and names the ones that loading, splitting and blending
// make.
import ./floor { FiringId, Floor, TokenId }
import ./intake { Delivery }
import ./pick { Load, Pick }
import ./production { grams_from }

// A load, and the firing and the position of the take that made it.
pub data Loading { load: Load, firing: FiringId, position: Size }

// A batch keeps its name until it's split or blended. `family` is the position of the delivery, the
// load or the blend that it descends from, and `parents` are the batches that it was made from.
// A load has no token until a step puts it somewhere whole.
pub data Batch {
  name: Text,
  family: Size,
  parents: List<Text>,
  loading: Box<Loading>? = none,
  tokens: List<TokenId> = [],
}

pub type Lineage {
  pub readonly batches: List<Batch> = [],
  batch_of: Map<TokenId, Size> = Map(),
  load_of: Map<TokenId, Size> = Map(),
  names: Set<Text> = Set(),
  last_numbers: Map<Text, Int> = Map(),
}

// The floor's first tokens have to be the deliveries, as they are in a Run.
pub fn Lineage.new(floor: Floor, deliveries: [Delivery]) -> Lineage {
  var lineage = Lineage {}
  for at, delivery in deliveries {
    batch = lineage.begin(delivery.name, at, [])
    lineage.extend(batch, TokenId.at(floor.tokens, at))
  }

  for firing: FiringId, _ in floor.firings { lineage.follow(floor, firing) }
  lineage
}

// Returns the name of a batch or a machine.
pub fn Lineage.name_of(self, floor: Floor, id: TokenId) -> Text {
  match floor.tokens[id].content {
    :batch(_) => @batches[@batch_of[id]].name
    :machine(name) => name
    :waste(_) => "waste"
  }
}

// Returns the load that a token went into, if any.
pub fn Lineage.load_with(self, id: TokenId) -> read Batch? { @batches[try @load_of.get(id)] }

// Returns the name of a load, and not those of its batches.
pub fn Lineage.name_of_pick(self, floor: Floor, pick: Pick) -> Text {
  match pick {
    :whole(id) => @name_of(floor, id)
    :load(_) => @batches[@batch_of_pick(pick)].name
  }
}

fn Lineage.batch_of_pick(self, pick: Pick) -> Size {
  match pick {
    :whole(id) => @batch_of[id]
    :load(load) => @load_of[load.batches[0]]
  }
}

fn Lineage.follow(edit self, floor: Floor, firing_id: FiringId) {
  firing = floor.firings[firing_id]
  for position, pick in firing.picks {
    if pick is :load(load) {
      @begin_load(floor, Loading { load, firing: firing_id, position })
    }
  }

  made = firing.made.filter(id => floor.tokens[id].content is :batch(_))
  for id in made {
    sources = floor.tokens[id].sources.map(source => source.position)
    parents = sources.map(source => @batch_of_pick(firing.picks[source]))
    parent_names = parents.map(parent => copy @batches[parent].name)
    batch = if floor.tokens[id].cut_from is some(arrival) {
      @batch_of[arrival.token]
    } else if parents.size > 1 {
      @begin(@next_name("blend"), @batches.size, parent_names)
    } else if made.count(other => grams_from(sources[0], floor.tokens[other].sources) > 0) > 1 {
      family = @batches[parents[0]].family
      @begin(@next_name(@batches[family].name), family, parent_names)
    } else {
      parents[0]
    }

    @extend(batch, id)
  }
}

fn Lineage.begin_load(edit self, floor: Floor, take loading: Loading) {
  parents = loading.load.batches.map(id => @name_of(floor, id))
  batch = @begin(@next_name("load"), @batches.size, parents)
  for id in loading.load.batches { @load_of[id] = batch }
  @batches[batch].loading = Box.of(loading)
}

// Returns the new batch's position.
fn Lineage.begin(edit self, name: Str, family: Size, take parents: List<Text>) -> Size {
  @batches.push(Batch { name, family, parents })
  _ = @names.add(name)
  @batches.size - 1
}

fn Lineage.extend(edit self, batch: Size, id: TokenId) {
  @batches[batch].tokens.push(id)
  @batch_of[id] = batch
}

// Parts are numbered through the whole family, so that a name doesn't grow with each roll. A number
// is skipped if the intake has used that name.
fn Lineage.next_name(edit self, stem: Str) -> Text {
  edit number = @last_numbers.get_or_insert(stem, 0)
  loop {
    number += 1
    name = "{stem}.{number}"
    if not @names.has(name) { return name }
  }
}
