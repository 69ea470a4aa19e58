// What `set`, `replace` and `writes` do to a file that has several names in the base folder.
import server/scenarios { run_command, write_file }
import ./machine { exists, metadata, refused, symlink, sync_to, text_of, with_inputs, write_plan }

fn with_current_race(scene: fn()) {
  with_inputs(() => {
    write_file("base/race.ini", "fuel = 70")
    symlink("race.ini", "base/current.ini")
    scene()
  })
}

test "a `set` reaches a link to its file" with scenarios {
  with_current_race(() => {
    _ = sync_to("option a=1\nset race.ini: fuel = 40")
    expect text_of("tree/a=1/current.ini") == "fuel = 40"
  })
}

test "so it conflicts with another value for the link" with scenarios {
  with_current_race(() => {
    write_plan("option a=1\nset race.ini: fuel = 40\noption b=1\nset current.ini: fuel = 41")
    expect run_command("plan tree") == refused(
      `a=1 (line 6) and b=1 (line 8) set current.ini: fuel differently, to "40" and "41"`
    )
    expect not exists("tree")
  })
}

test "results that were made without the change are retired" with scenarios {
  with_inputs(() => {
    for name in ["race.ini", "current.ini"] { write_file("base/{name}", "fuel = 70") }
    options = "option a=1\nset race.ini: fuel = 40"
    _ = sync_to(options)
    write_file("tree/a=1/time", "1:21")

    scenarios.remove_file("base/current.ini")
    symlink("race.ini", "base/current.ini")
    expect sync_to(options) == ["add      a=1", "retire   a=1 -> retired/1/a=1 (has results)"]
  })
}

test "a `writes` reaches a link to its file, in old variants and new" with scenarios {
  with_inputs(() => {
    write_file("base/state/c", "cold")
    symlink("../state/c", "base/d/c")
    _ = sync_to("link d\noption a=1")
    options = "link d\nwrites state\noption a=1\noption a=2"
    _ = sync_to(options)
    expect metadata("tree/a=1/d/c").links == 1 and metadata("tree/a=2/d/c").links == 1

    write_file("tree/a=1/d/c", "warm")
    expect sync_to(options) == ["keep     a=1 (has results)", "keep     a=2"]
  })
}
