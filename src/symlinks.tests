// What `set`, `replace` and `writes` do to a file that has several names in the base folder.
import file_details
import io
import system
import server/scenarios { run_command, write_file }
import ./machine { exists, metadata, refused, symlink, sync_to, text_of, with_inputs, write_plan }

fn with_current_race(scene: fn()) {
  with_inputs(() => {
    write_file("base/race.ini", "fuel = 70")
    symlink("race.ini", "base/current.ini")
    scene()
  })
}

test "a `set` reaches a link to its file" with scenarios {
  with_current_race(() => {
    _ = sync_to("option a=1\nset race.ini: fuel = 40")
    expect text_of("tree/a=1/current.ini") == "fuel = 40"
  })
}

test "a `set` of a file conflicts with another value for a link to it" with scenarios {
  with_current_race(() => {
    write_plan("option a=1\nset race.ini: fuel = 40\noption b=1\nset current.ini: fuel = 41")
    expect run_command("plan tree") == refused(
      `a=1 (line 6) and b=1 (line 8) set current.ini: fuel differently, to "40" and "41"`
    )
    expect not exists("tree")
  })
}

test "results are retired once a `set` reaches a file that has become a link" with scenarios {
  with_inputs(() => {
    for name in ["race.ini", "current.ini"] { write_file("base/{name}", "fuel = 70") }
    options = "option a=1\nset race.ini: fuel = 40"
    _ = sync_to(options)
    write_file("tree/a=1/time", "1:21")

    scenarios.remove_file("base/current.ini")
    symlink("race.ini", "base/current.ini")
    expect sync_to(options) == ["add      a=1", "retire   a=1 -> retired/1/a=1 (has results)"]
  })
}

test "a `writes` reaches a link to its file, in old variants and new" with scenarios {
  with_inputs(() => {
    write_file("base/state/c", "cold")
    symlink("../state/c", "base/d/c")
    _ = sync_to("link d\noption a=1")
    options = "link d\nwrites state\noption a=1\noption a=2"
    _ = sync_to(options)
    expect metadata("tree/a=1/d/c").links == 1 and metadata("tree/a=2/d/c").links == 1

    write_file("tree/a=1/d/c", "warm")
    expect sync_to(options) == ["keep     a=1 (has results)", "keep     a=2"]
  })
}

type Route = relative | absolute | out_and_back
type Fuel = Int where 40 <= it <= 41

// Each `name` picks one of those that the base has so far.
data Link { name: Size, route: Route }
data Wish { name: Size, fuel: Fuel, replaces: Bool }

type Links = List<Link> where 1 <= it.size <= 4
type Wishes = List<Wish> where 1 <= it.size <= 3

// `files` gives the own name of the file that each name leads to.
data Base { files: Map<Text, Text>, folders: List<Text> }

fn pick(names: [Text], choice: Size) -> Text { names[choice % names.size] }

fn Base.new() -> Base {
  for name in ["a/race", "a/other"] { write_file("inputs/{name}", "fuel = 70") }
  machine.on_machine(() => file_details.make_hard_link("inputs/a/race", "inputs/hard"))
  Base {
    files: Map.of(["a/race", "a/other", "hard"], name => ("{name}", "{name}")),
    folders: ["a"],
  }
}

fn Base.names(self) -> List<Text> { @files.keys() + @folders }

// The link gets a new folder, so that it can't make a loop.
fn Base.add_link(edit self, folder: Str, link: Link) {
  target = pick(@names(), link.name)
  symlink("../inputs/{target}", "outside/{folder}")
  text = match link.route {
    :relative => "../{target}"
    :absolute => "{machine.on_machine(() => io.real_path("inputs"))}/{target}"
    :out_and_back => "../../outside/{folder}"
  }

  symlink(text, "inputs/{folder}/link")
  @folders.push(folder)
  for name, own in copy @files {
    if name == target or name.starts_with("{target}/") {
      @files["{folder}/link{name.trim_prefix(target)}"] = own
    }
  }
}

test "a line applies to the name that it gives, and from an own name to all that lead there" (
  links: Links,
  wishes: Wishes,
  written_choice: Size,
) with scenarios {
  set_time_limit(120s)
  with_inputs(() => {
    var base = Base()
    for at, link in links { base.add_link("d{at}", link) }
    symlink("inputs", "shortcut")

    written = pick(base.names(), written_choice)
    var plan = "base shortcut\nlink *\nwrites {written}\n", folder = "tree"
    var wanted = Map<Text, Set<Int>>()
    for at, wish in wishes {
      file = pick(base.files.keys(), wish.name)
      write_file("fuel{at}", "fuel = {wish.fuel}")
      line = if wish.replaces {
        "replace {file} = fuel{at}"
      } else {
        "set {file}: fuel = {wish.fuel}"
      }

      plan.add("option g{at}=x\n{line}\n")
      folder.add("/g{at}=x")
      for name, own in base.files {
        if file == name or file == own { wanted.get_or_insert(name, Set()).add(wish.fuel) }
      }
    }

    write_file("plan", plan)
    result = run_command("plan tree")
    if wanted.any((_, values) => values.size > 1) {
      expect result.exit_code == 1 and result.stderr.contains("different") and not exists("tree")
      return
    }

    expect result.exit_code == 0
    for name, own in base.files {
      fuel = if wanted.get(name) is some(values) { values.keys()[0] } else { 70 }
      expect text_of("{folder}/{name}") == "fuel = {fuel}"
      is_written = [name, own].any(path => "{path}/".starts_with("{written}/"))
      expect (metadata(system.any_path("{folder}/{name}")).links == 1) == is_written
    }
  })
}
