// Compares the library with a slow model that's written from the spec, and shares no code with it.

import evidence { Citation, DeadEnd, Explanation, Graph, Kind, Loss, Retraction, Trail, WeakPoint }
import random

// There are few records, so that routes often meet and go in circles.
table Name | kind: Kind {
  c1       | :claim
  c2       | :claim
  c3       | :claim
  r1       | :report
  r2       | :report
  r3       | :report
  r4       | :report
  r5       | :report
  o1       | :origin
  o2       | :origin
  o3       | :origin
}

type Step = cite(Name, Name) | retract(Name) | retract_each(List<Name>) | mark_retracted(Name)

// Each list is in the order that its items were first recorded.
data Model {
  records: List<Name> = [],
  citations: List<(Name, Name)> = [],
  retracted: List<Name> = [],
}

// The records on a way through the graph, and the position in `citations` of each of its steps.
data Route { names: List<Name>, end: Name, citations: List<Int> }

// The fewest citations from one record to another, by trying one more of them in each round.
fn Model.distance(self, from: Name, to: Name) -> Int? {
  var ends: List<Name> = [from]
  for length in 0..Name.all.size {
    ends.retain(end => not @retracted.has(end))
    if ends.has(to) { return length }
    ends = Name.all.filter(next => ends.any(end => @citations.has((end, next))))
  }

  none
}

fn Model.origins(self, name: Name) -> List<Text> {
  Name.all
    .filter(each => each.kind == :origin and @distance(name, each) is not none)
    .map(each => "{each.name}")
}

// Lists this route, and every standing one that continues it without coming back to a record.
fn Model.routes(self, route: Route) -> List<Route> {
  if @retracted.has(route.end) { return [] }
  var routes: List<Route> = [route]
  for position, (from, to) in @citations {
    if from != route.end or route.names.has(to) { continue }
    longer = Route { names: route.names + [to], end: to, citations: route.citations + [position] }
    routes.append(@routes(longer))
  }

  routes
}

// The best route to each origin, best first. A shorter one is better, and of two that are as short,
// the one that takes the earlier citation where they part.
fn Model.trails(self, name: Name) -> List<Trail> {
  routes = @routes(Route { names: [name], end: name, citations: [] })
  var trails = List<Trail>()
  for route in routes.sorted_by(route => (route.names.size, route.citations)) {
    if route.end.kind == :origin and not trails.any(trail => trail.origin == route.end.name) {
      trails.push(Trail { origin: route.end.name, ids: route.names.map(each => "{each.name}") })
    }
  }

  trails
}

fn Model.retract(edit self, source: Name) -> Retraction {
  earlier = copy self
  @retracted.push(source)
  var retraction = Retraction { affected: [], unharmed: [] }
  for name in @records.filter(each => each.kind == :claim) {
    standing = @origins(name)
    lost =
      earlier.trails(name).map(trail => trail.origin).filter(origin => not standing.has(origin))
    if not lost.is_empty() {
      retraction.affected.push(Loss { claim_id: name.name, lost, standing_count: standing.size })
    } else if earlier.distance(name, source) is not none {
      retraction.unharmed.push(name.name)
    }
  }

  retraction
}

fn Model.cited(self, name: Name) -> List<Name> {
  @citations.filter(pair => pair.0 == name).map(pair => pair.1)
}

// The records that one has a standing trail to, itself included, in the order of their best routes.
fn Model.nearest(self, name: Name) -> List<Name> {
  routes = @routes(Route { names: [name], end: name, citations: [] })
  var names = List<Name>()
  for route in routes.sorted_by(route => (route.names.size, route.citations)) {
    names.push_unique(route.end)
  }

  names
}

fn Model.citation(self, source: Name, origins: [Text]) -> Citation {
  if @retracted.has(source) { return :retracted(source.name) }
  if source.kind == :origin { return :firsthand(source.name) }
  given = @origins(source)
  :report(source.name, origins.filter(origin => given.has(origin)))
}

// Tries retracting each report.
fn Model.weak_points(self, name: Name, origins: [Text]) -> List<WeakPoint> {
  var points = List<WeakPoint>()
  for report in @nearest(name).filter(each => each.kind == :report) {
    left = Model { ..self, retracted: @retracted + [report] }.origins(name)
    lost = origins.filter(origin => not left.has(origin))
    if not lost.is_empty() {
      points.push(WeakPoint { report_id: report.name, lost, standing_count: left.size })
    }
  }

  points.sorted_by(point => -point.lost.size)
}

// Looks at each record in the order added, and names a circle at its first member.
fn Model.dead_ends(self, name: Name) -> List<DeadEnd> {
  standing = @records.filter(each => @distance(name, each) is not none)
  var dead_ends = List<DeadEnd>()
  for source in @records {
    citers = standing.filter(each => @citations.has((each, source)))
    if citers.is_empty() { continue }
    group = @records.filter(
      each => @distance(source, each) is not none and @distance(each, source) is not none
    )
    if @retracted.has(source) {
      dead_ends.push(:retracted(source.name, citers.map(each => "{each.name}")))
    } else if source.kind == :origin {
      continue
    } else if @cited(source).is_empty() {
      dead_ends.push(:cites_nothing(source.name))
    } else if group[0] == source and group.all(member => @cited(member).all(to => group.has(to))) {
      dead_ends.push(:circle(group.map(each => "{each.name}")))
    }
  }

  dead_ends
}

fn Model.explain(self, name: Name) -> Explanation {
  origins = @trails(name).map(trail => trail.origin)
  Explanation {
    origins,
    citations: @cited(name).map(source => @citation(source, origins)),
    weak_points: @weak_points(name, origins),
    dead_ends: @dead_ends(name),
  }
}

// A record is added when a step first names it, so the order of records differs from that of their
// ids, and some are added after a citation or a retraction.
fn add_records(edit graph: Graph, edit model: Model, step: Step) {
  names: List<Name> = match step {
    :cite(from, to) => [to, from]
    :retract(source) | :mark_retracted(source) => [source]
    :retract_each(sources) => sources
  }

  for name in names {
    if model.records.has(name) { continue }
    graph.add(name.kind, name.name)
    model.records.push(name)
  }
}

fn take_step(edit graph: Graph, edit model: Model, step: Step) {
  match step {
    :cite(from, to) => if from.kind == :origin {
      expect graph.cite(from.name, to.name) fails :origin_cites(_)
    } else if to.kind == :claim {
      expect graph.cite(from.name, to.name) fails :claim_is_cited(_)
    } else {
      graph.cite(from.name, to.name)
      model.citations.push_unique((from, to))
    }
    :retract(source) => if source.kind == :claim {
      expect graph.retract(source.name) fails :not_a_source(_)
    } else if model.retracted.has(source) {
      expect graph.retract(source.name) fails :already_retracted(_)
    } else {
      expect graph.retract(source.name) == model.retract(source)
    }
    :retract_each(sources) => retract_each(edit graph, edit model, sources)
    :mark_retracted(source) => if source.kind == :claim {
      expect graph.mark_retracted(source.name) fails :not_a_source(_)
    } else {
      graph.mark_retracted(source.name)
      model.retracted.push(source)
    }
  }
}

// The model retracts them one by one, and forgets them all if one is refused.
fn retract_each(edit graph: Graph, edit model: Model, sources: [Name]) {
  ids = sources.map(source => "{source.name}")
  var later = copy model, retractions = List<Retraction>()
  for source in sources {
    if source.kind == :claim {
      expect graph.retract_each(ids) fails :not_a_source(_)
      return
    }

    if later.retracted.has(source) {
      expect graph.retract_each(ids) fails :already_retracted(_)
      return
    }

    retractions.push(later.retract(source))
  }

  expect graph.retract_each(ids) == retractions
  model = later
}

fn named(id: Str) -> Name {
  Name.from_name(id) else panic("the graph only has these names")
}

fn expect_same_support(graph: Graph, model: Model, name: Name) {
  if not model.records.has(name) {
    expect graph.trails(name.name) fails :unknown_id(_)
    return
  }

  trails = graph.trails(name.name)
  expect trails == model.trails(name)
  expect graph.origins(name.name).sorted() == model.origins(name)
  expect graph.origins(name.name) == trails.map(trail => trail.origin)
  expect trails.map(trail => trail.ids.size).is_sorted()
  for trail in trails {
    names = trail.ids.map(id => named(id))
    expect names.first() == name and names.last() == named(trail.origin)
    expect model.distance(name, named(trail.origin)) == names.size - 1
    expect not names.any(each => model.retracted.has(each))
    for i in 1..names.size { expect model.citations.has((names[i - 1], names[i])) }
  }
}

fn expect_same_explanation(graph: Graph, model: Model, name: Name) {
  if not model.records.has(name) {
    expect graph.explain(name.name) fails :unknown_id(_)
  } else if name.kind != :claim {
    expect graph.explain(name.name) fails :not_a_claim(_)
  } else {
    explanation = graph.explain(name.name)
    expect explanation == model.explain(name)
    if explanation.origins.is_empty() {
      expect explanation.citations.is_empty() or not explanation.dead_ends.is_empty()
    }
  }
}

fn expect_same_answers(steps: [Step]) {
  var graph = Graph.new(), model = Model {}
  for step in steps {
    add_records(edit graph, edit model, step)
    take_step(edit graph, edit model, step)
    for name in [Name.c1, Name.c2, Name.c3, Name.r1] {
      expect_same_support(graph, model, name)
      expect_same_explanation(graph, model, name)
    }
  }
}

test "any calls give the model's answers" (steps: List<Step>) { expect_same_answers(steps) }

// Generated steps tend to retract early, so these build a tangle first and then take it all apart.
test "retracting a tangle, source by source or many at once, gives the model's answers" {
  for seed in 0..200 {
    var rng = random.new(u64(seed)), steps = List<Step>(), sources = copy Name.all[3..]
    for _ in 0..6 + rng.below(24) {
      steps.push(:cite(Name.all[rng.below(8)], sources[rng.below(sources.size)]))
    }

    rng.shuffle(edit sources)
    expect_same_answers(steps + sources.map(source => Step.retract(source)))

    split = rng.below(sources.size)
    expect_same_answers(steps + [:retract_each(sources[..split]), :retract_each(sources[split..])])
  }
}
