// Reads a step's `put` lines. A step may put back less than it took, which is for the conserved
// totals to catch, but never more.
part of parser

// put roller into rollers
// put 30% of first + rest of second into rolled as mixed
fn parse_put(edit line: Line, step: Step, net: Net) -> Put {
  claim if succeeds and result.output is :machine(_) {
    every put in step.puts { put.output != result.output }
  }

  if find_take(step, line.peek() else "") is some(source) and is_machine(source, step, net) {
    name = line.name("a machine")
    if step.puts.any(put => put.output == :machine(source)) {
      fail line.error("`{name}` is already put somewhere")
    }

    line.expect_words("into")
    return Put { output: :machine(source), place: place_of_kind(edit line, net, :machine) }
  }

  portions = parse_portions(edit line, step, net)
  line.expect_words("into")
  place = known_place(edit line, net)
  match net.places[place].kind {
    :machine => fail line.error("`{net.places[place].name}` holds machines, not leaf")
    :waste => Put { output: :waste(portions), place }
    :batch => {
      grade: Text? = if line.eat("as") { known_grade(edit line, net) } else { none }
      if grade is none and portions.size > 1 {
        fail line.expected("`as` and a grade for the blend")
      }

      if grade is none and step.takes[portions[0].source].load is not none {
        fail line.expected("`as` and a grade for the load")
      }

      Put { output: :batch(portions, grade), place }
    }
  }
}

fn parse_portions(edit line: Line, step: Step, net: Net) -> List<Portion> {
  var portions = List<Portion>()
  loop {
    share = parse_share(edit line)
    name = line.name("the name of a token")
    source = find_take(step, name) else fail line.error("this step takes no `{name}` above")
    if is_machine(source, step, net) { fail line.error("a machine can't be split or blended") }
    if portions.any(portion => portion.source == source) {
      fail line.error("`{name}` is named twice on this line")
    }

    check_share(line, name, share, earlier: shares_of(source, step))
    portions.push(Portion { source, share })
    if not line.eat("+") { return portions }
  }
}

// A bare name means all that's left of the batch.
fn parse_share(edit line: Line) -> Share {
  if line.eat("rest of") { return :rest }

  share: Share = if line.eat("up to") {
    :up_to(parse_weight(edit line))
  } else if line.peek() is some(word) and word[0].is_digit() {
    :percent(line.amount("a percentage such as 70%, or `up to` and a weight", units.parse_percent))
  } else {
    return :rest
  }

  line.expect_words("of")
  share
}

// Refuses a share that the earlier shares of the same batch might not leave room for.
fn check_share(line: Line, name: Str, share: Share, earlier: List<Share>) {
  if earlier.has(:rest) { fail line.error("nothing is left of `{name}` to put") }

  shares = earlier + [share]
  if shares.any(each => each is :percent(_)) and shares.any(each => each is :up_to(_)) {
    fail line.error("`{name}` can be split by percentages or by `up to`, but not by both")
  }

  if shares.sum(each => if each is :percent(percent) { percent } else { 0 })
      > units.hundred_percent {
    fail line.error("the shares of `{name}` come to more than 100%")
  }
}

fn shares_of(source: Size, step: Step) -> List<Share> {
  step.puts.filter_map(put => match put.output {
    :batch(portions, _) | :waste(portions) =>
      portions.first_where(portion => portion.source == source)?.share
    :machine(_) => none
  })
}

fn find_take(step: Step, name: Str) -> Size? {
  step.takes.find_where(wanted => wanted.name == name)
}

fn is_machine(source: Size, step: Step, net: Net) -> Bool {
  net.places[step.takes[source].place].kind == :machine
}
