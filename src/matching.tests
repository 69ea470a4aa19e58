import ./inspection { Condition }

// In these tests, the command uses the group n.
fn labels_of(path: Str) -> List<Text> {
  path.split('/').filter(label => label.starts_with("n=")).map(label => copy label).sorted()
}

fn variant(folder: Str, fingerprint: Str, command: Text? = none) -> Variant {
  Variant { folder, combination: [], fingerprint, command, labels_in_command: labels_of(folder) }
}

fn results(path: Str, inputs: Str) -> Found {
  origin = Origin { fingerprint: inputs, tie: :labels(labels_of(path)) }
  Found { path, condition: :has_results(origin) }
}

fn started_with(command: Text?, inputs: Str) -> Origin {
  Origin {
    fingerprint: inputs,
    tie: if command is some(text) { :command(text) } else { :files_only },
  }
}

fn unused(path: Str, inputs: Str) -> Found {
  Found { path, condition: :unused(Origin { fingerprint: inputs }) }
}

// Returns the path of the folder that each variant gets.
fn paths(variants: [Variant], folders: [Found]) -> Text {
  Matching(variants, folders).chosen
    .map(chosen => if chosen is some(index) { copy folders[index].path } else { "new" })
    .join(" ")
}

test "folders follow their inputs, and not their names" {
  expect paths([variant("a", "1"), variant("b", "2")], [results("a", "2"), results("b", "1")])
    == "b a"
  expect paths([variant("a", "1")], [results("a", "2")]) == "new"
  expect paths([variant("a", "1")], [Found { path: "a", condition: :altered("1") }]) == "new"
}

test "among variants with the same inputs, results are kept and little is moved" {
  twins = [variant("a", "1"), variant("b", "1")]
  expect paths(twins, [results("b", "1")]) == "new b"
  expect paths(twins, [unused("a", "1"), results("c", "1")]) == "a c"
  expect paths(twins, [unused("a", "1"), unused("b", "1"), results("c", "1")]) == "c b"
  expect paths(twins[..1], [results("c", "1"), results("d", "1")]) == "c"
}

type Inputs = x | y | z
type State = unused | has_results | finished | running | unfinished | altered

fn State.is_results(self) -> Bool { self is :has_results | :finished | :running }

fn found(path: Str, inputs: Inputs, state: State, command: Text? = none) -> Found {
  started = started_with(command, inputs.name)
  match state {
    :unused => unused(path, inputs.name)
    :has_results => results(path, inputs.name)
    :finished => Found { path, condition: :finished(started) }
    :running => Found { path, condition: :running(started) }
    :unfinished => Found { path, condition: :unfinished(started) }
    :altered => Found { path, condition: :altered("car") }
  }
}

test "as many results are kept as can be, and none is moved without need" (
  wanted: List<Inputs>,
  present: List<(Inputs, State)>,
) {
  variants = List.filled_by(wanted.size, at => variant("{at}", wanted[at].name))
  folders = List.filled_by(present.size, at => found("{at}", present[at].0, present[at].1))
  chosen = Matching(variants, folders).chosen

  for inputs in Inputs.all {
    demand = wanted.count(each => each == inputs)
    given =
      chosen.filter_map(index => index).map(index => present[index]).filter(p => p.0 == inputs)
    finished = present.count(each => each.0 == inputs and each.1.is_results())
    unfinished = present.count(each => each == (inputs, State.unfinished))
    spare = present.count(each => each == (inputs, State.unused))
    expect given.count(each => each.1.is_results()) == min(demand, finished)
    expect given.count(each => each.1 is not :unused) == min(demand, finished + unfinished)
    expect given.size == min(demand, finished + unfinished + spare)
  }

  for at, inputs in wanted {
    if present.get(at) is some((own, state)) and own == inputs and state.is_results() {
      expect chosen[at] == at
    }
  }
}

test "the closest names are paired first, but only where the inputs are the same" {
  expect paths([variant("a=1/b=2", "1"), variant("a=1/b=1", "1")], [results("b=1/a=1", "1")])
    == "new b=1/a=1"
  expect paths([variant("a=1/b=1", "1")], [results("a=1", "2"), results("a=2", "1")]) == "a=2"
  expect paths([variant("a=1/b=1", "1")], [unused("a=1", "1"), results("a=2", "1")]) == "a=2"
}

test "a started folder only goes to a variant with its command, and an unused one to any" {
  seeds = [variant("n=1", "x", "sim 1"), variant("n=2", "x", "sim 2")]
  state = each(State.finished, :running, :unfinished)
  expect paths(seeds, [found("n=1", :x, state, "sim 2")]) == "new n=1"
  expect paths(seeds, [found("n=1", :x, state, "sim 3")]) == "new new"
  expect paths(seeds, [found("n=1", :y, state, "sim 1")]) == "new new"
  expect paths(seeds, [unused("n=3", "x"), results("n=4", "x")]) == "n=3 new"
  expect paths(seeds, [results("m=1", "x"), results("a=1/n=2", "x")]) == "new a=1/n=2"
}

type Part = a | b | c | d | e | n
type Parts = List<Part> where 1 <= it.size <= 4
data Place { parts: Parts, has_other_inputs: Bool, has_other_command: Bool }

fn Place.path(self) -> Text { @parts.map(part => "{part}=1").join("/") }

fn Place.inputs(self) -> Inputs {
  if @has_other_inputs { :y } else { :x }
}

fn Place.command(self, has_run_line: Bool) -> Text? {
  if not has_run_line { none } else if @has_other_command { "sim 2" } else { "sim 1" }
}

fn parts_in_common(one: Str, other: Str) -> Int {
  Set.of(one.split('/').list()).count(part => other.split('/').has(part))
}

// Ranks every possible pair, and takes each in turn if both are still free.
fn plainly_chosen(variants: [Variant], folders: [Found]) -> List<Size?> {
  var ranked = List<(((Bool, Bool), Bool, Int, Bool), Size, Size)>()
  for at, wanted in variants {
    same_files = Origin { fingerprint: wanted.fingerprint }
    same = started_with(wanted.command, wanted.fingerprint)
    suitable = [
      Condition.has_results(Origin { ..same_files, tie: :labels(labels_of(wanted.folder)) }),
      :finished(same),
      :running(same),
      :unfinished(same),
      :unused(same_files),
    ]
    has_folder = folders.any(own => own.path == wanted.folder and suitable.has(own.condition))
    for index, folder in folders {
      if not suitable.has(folder.condition) { continue }
      common = parts_in_common(folder.path, wanted.folder)
      kind = (folder.condition is :unused(_), folder.condition is :unfinished(_))
      rank = (kind, folder.path != wanted.folder, -common, has_folder)
      ranked.push((rank, at, index))
    }
  }

  var chosen: List<Size?> = variants.map(_ => none)
  for (_, at, index) in ranked.sorted() {
    if chosen[at] is none and not chosen.has(index) { chosen[at] = index }
  }

  chosen
}

test "pairs go by results, then by place, then by names, and then by order" (
  wanted: List<Place>,
  present: List<(Place, State, Bool)>,
) {
  has_run_line = each(false, true)
  variants = Map
    .of(wanted, place => {
      (place.path(), variant(place.path(), place.inputs().name, place.command(has_run_line)))
    })
    .values()
  folders = Map
    .of(present, ((place, state, is_retired)) => {
      path = if is_retired { "retired/1/{place.path()}" } else { place.path() }
      (copy path, found(path, place.inputs(), state, place.command(has_run_line)))
    })
    .values()

  expect Matching(variants, folders).chosen == plainly_chosen(variants, folders)
}

test "folders are paired by names even with more parts than a summary has bits" {
  variants = List.filled_by(150, n => variant("a={n % 50}/b={n % 47}/c={n % 7}", "x"))
  folders = List.filled_by(140, n => results("c={n % 5}/b={n * 3 % 53}/a={n % 41}", "x"))
  expect Matching(variants, folders).chosen == plainly_chosen(variants, folders)
}
