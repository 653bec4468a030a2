// Follows each batch from token to token, and names the ones that splitting and blending make.
import ./floor { Firing, Floor, TokenId }
import ./intake { Delivery }
import ./pick { ids_of }
import ./production { grams_from }

// A batch keeps its name until it's split or blended. `family` is the position of the delivery or
// the blend that it descends from, and `parents` are the batches that it was made from.
pub data Batch { name: Text, family: Size, parents: List<Text>, tokens: List<TokenId> }

pub type Lineage {
  pub readonly batches: List<Batch> = [],
  batch_of: Map<TokenId, Size> = Map(),
  names: Set<Text> = Set(),
  last_numbers: Map<Text, Int> = Map(),
}

// The floor's first tokens have to be the deliveries, as they are in a Run.
pub fn Lineage.new(floor: Floor, deliveries: [Delivery]) -> Lineage {
  var lineage = Lineage {}
  for at, delivery in deliveries {
    lineage.begin(delivery.name, at, [], TokenId.at(floor.tokens, at))
  }

  for firing in floor.firings { lineage.follow(floor, firing) }
  lineage
}

// Returns the name of a batch or a machine.
pub fn Lineage.name_of(self, floor: Floor, id: TokenId) -> Text {
  match floor.tokens[id].content {
    :batch(_) => @batches[@batch_of[id]].name
    :machine(name) => name
    :waste(_) => "waste"
  }
}

fn Lineage.follow(edit self, floor: Floor, firing: Firing) {
  made = firing.made.filter(id => floor.tokens[id].content is :batch(_))
  for id in made {
    sources = floor.tokens[id].sources.map(source => source.position)
    parents = sources.map(source => @batch_of[ids_of(firing.picks)[source]])
    parent_names = parents.map(parent => copy @batches[parent].name)
    if parents.size > 1 {
      @begin(@next_name("blend"), @batches.size, parent_names, id)
    } else if made.count(other => grams_from(sources[0], floor.tokens[other].sources) > 0) > 1 {
      family = @batches[parents[0]].family
      @begin(@next_name(@batches[family].name), family, parent_names, id)
    } else {
      @batches[parents[0]].tokens.push(id)
      @batch_of[id] = parents[0]
    }
  }
}

fn Lineage.begin(edit self, name: Str, family: Size, take parents: List<Text>, first: TokenId) {
  @batch_of[first] = @batches.size
  @batches.push(Batch { name, family, parents, tokens: [first] })
  _ = @names.add(name)
}

// Parts are numbered through the whole family, so that a name doesn't grow with each roll. A number
// is skipped if the intake has used that name.
fn Lineage.next_name(edit self, stem: Str) -> Text {
  edit number = @last_numbers.get_or_insert(stem, 0)
  loop {
    number += 1
    name = "{stem}.{number}"
    if not @names.has(name) { return name }
  }
}
