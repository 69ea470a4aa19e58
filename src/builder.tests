import server/scenarios { main_host, run_command, write_file }
import ./machine {
  exists, metadata, on_machine, run_with_pause, sync_to, text_of, tires, with_inputs,
}

test "a linked file that the simulator starts to write is unshared, and results stay"
    with scenarios {
  with_inputs(() => {
    _ = sync_to(tires)
    write_file("tree/tires=soft/time", "1:21")
    options = "writes track/mesh\n{tires.replace("tires=soft", "tires=red")}"
    expect sync_to(options)
      == ["rename   tires=soft -> tires=red (has results)", "keep     tires=hard"]
    for tire in ["red", "hard"] {
      mesh = metadata("tree/tires={tire}/track/mesh")
      expect mesh.links == 1 and mesh.mode == 0o644
    }

    write_file("tree/tires=red/track/mesh", "rubbered in")
    expect text_of("tree/tires=hard/track/mesh") == "mesh"
    expect sync_to(options) == ["keep     tires=red (has results)", "keep     tires=hard"]
  })
}

test "a linked file is unshared once a `writes` choice in braces spells its name" with scenarios {
  with_inputs(() => {
    for name in ["lap[1].csv", "pit.csv"] { write_file("base/{name}", "0\n") }
    options = "link *.csv\noption a=1\noption a=2\n"
    _ = sync_to(options)
    write_file("tree/a=1/time", "1:21")
    expect sync_to(options + `writes {lap[1].csv,pit.csv}`)
      == ["keep     a=1 (has results)", "keep     a=2"]
    expect metadata("tree/a=1/lap[1].csv").links == 1 and metadata("tree/a=2/lap[1].csv").links == 1
  })
}

test "a later variant shares the inputs of an earlier one" with scenarios {
  with_inputs(() => {
    _ = sync_to(tires)
    _ = sync_to("{tires}option tires=wet")
    expect metadata("tree/tires=wet/track/mesh")
      .is_same_file(metadata("tree/tires=soft/track/mesh"))
  })
}

test "an option's own version of a linked file is shared only where it's chosen" with scenarios {
  with_inputs(() => {
    _ = sync_to("link tires\n{tires}{machine.fuel}")
    soft = metadata("tree/tires=soft/fuel=light/tires")
    expect soft.is_same_file(metadata("tree/tires=soft/fuel=heavy/tires"))
    expect text_of("tree/tires=hard/fuel=heavy/tires") == "hard"
  })
}

test "a stored input that was made executable isn't linked to again" with scenarios {
  with_inputs(() => {
    _ = sync_to(tires)
    on_machine(() => file_details.chmod("tree/tires=soft/track/mesh", 0o555))
    expect sync_to(tires).count(line => line.starts_with("retire")) == 2
    expect sync_to(tires) == ["keep     tires=soft", "keep     tires=hard"]
  })
}

test "a disk that makes every file executable fails the build" with scenarios {
  with_inputs(() => {
    machine.write_plan(tires)
    main_host().edit_disk(disk => disk.fixed_mode = 0o777)
    result = run_command("plan tree")
    expect result.exit_code == 3 and result.stderr.contains("support")
    expect not exists("tree/tires=soft")
  })
}

test "an input that's edited during a run is never built under its old fingerprint" with scenarios {
  set_time_limit(300s)
  options = "option tires=soft\nreplace tires = soft\nset car: kg = 90"
  with_inputs(() => {
    machine.write_plan(options)
    edited = each("base/car", "base/track/mesh", "soft")
    is_longer = each(true, false)
    (run, edit_made) = run_with_pause(
      "plan tree",
      () => write_file(edited, if is_longer { "wing = 10\nkg = 500\n" } else { "kg=" }),
    )

    if run.exit_code != 0 {
      expect run.exit_code == 3 and run.stderr.contains(edited)

      // io calls a file busy if it shrinks while it's being read.
      expect run.stderr.contains("changed") or (not is_longer and run.stderr.contains("busy"))
      expect not exists("tree/tires=soft")
      return
    }

    built = ["car", "track/mesh", "tires"].map(name => text_of("tree/tires=soft/{name}") else "")
    if edit_made is not none and built == ["wing = 1\nkg = 90\n", "mesh", "soft"] {
      expect sync_to(options) == ["add      tires=soft", "remove   tires=soft"]
    } else {
      expect sync_to(options) == ["keep     tires=soft"]
    }
  })
}

test "unsharing doesn't hide a write that came after the inspection" with scenarios {
  with_inputs(() => {
    _ = sync_to(tires)
    on_machine(() => {
      file_details.chmod("tree/tires=soft/track/mesh", 0o644)
      io.open_to_write("tree/tires=soft/track/mesh").write_at(0, "mush")
      planned = machine.recipes_for("writes track/mesh\n{tires}")
      top = io.Folder.open_to_edit("tree")
      tree.prepare(top)
      expect unshare(top, "tires=soft", planned, planned.variants[0]) fails io.Error {
        reason: :changed,
        ..,
      }
    })

    expect text_of("tree/tires=soft/track/mesh") == "mush"
  })
}

test "unsharing loses no result, at whatever moment it's written" with scenarios {
  set_time_limit(300s)
  with_inputs(() => {
    _ = sync_to("option tires=hard")
    name = each("hard", "white")
    machine.write_plan("writes track/mesh\noption tires={name}")
    (_, has_written) = run_with_pause("plan tree", () => {
      machine.under_flock("tree/tires=hard", folder => {
        folder.save("track/next", "rubbered in")
        folder.rename("track/next", "track/mesh")
      })
    })

    mesh = text_of("tree/retired/1/tires=hard/track/mesh")
      else text_of("tree/tires=hard/track/mesh")
      else text_of("tree/tires={name}/track/mesh")
    expect mesh == if has_written == true { "rubbered in" } else { "mesh" }
  })
}

fn is_a_second_newer(changed: Path, written: Path) -> Bool {
  metadata(changed).modified.moment() >= metadata(written).modified.moment() + 1s
}

test "what an option changes is newer than what the simulator builds from it" with scenarios {
  with_inputs(() => {
    options = "link tires\noption tires=soft\nreplace tires = soft\noption kg=10\nset car: kg = 10"
    _ = sync_to(options)
    scenarios.wait(1h)
    _ = sync_to("{options}\noption kg=20\nset car: kg = 20")
    folder: Path = "tree/tires=soft/kg={each(10, 20)}"
    expect is_a_second_newer("{folder}/{each("car", "tires")}", "{folder}/laps")
  })
}

type Sharing = copied | linked | written

table Edit   | line: Str                                | has_effect: Bool {
  nothing    | ""                                       | false
  same_value | "set FILE: kg = 1"                       | false
  same_file  | "replace FILE = light"                   | false
  put_back   | "replace FILE = heavy\nset FILE: kg = 1" | false
  new_value  | "set FILE: kg = 3"                       | true
  new_file   | "replace FILE = heavy"                   | true
}

type Uses = List<(Sharing, Edit)> where 4 <= it.size <= 12

test "a new variant's changed files are newer than its written ones, and old variants keep their times" (
  files: Uses,
  seconds_between: u8,
) with scenarios {
  with_inputs(() => {
    write_file("light", "kg = 1\n")
    write_file("heavy", "kg = 2\n")
    var rules = "", changes = "", changed = List<Text>(), unchanged: List<Text> = ["laps"]
    for at, (sharing, change) in files {
      write_file("base/file{at}", "kg = 1\n")
      machine.symlink("file{at}", "base/link{at}")
      names: List<Text> = ["file{at}", "link{at}"]
      if sharing is :linked { rules.add("link file{at}\n") }
      if sharing is :written { rules.add("writes file{at}\n") }
      changes.add("{change.line.replace("FILE", "file{at}")}\n")
      if change.has_effect { changed += names } else if sharing is :written { unchanged += names }
    }

    options = "{rules}option a=1\n{changes}option n=1\n"
    _ = sync_to(options)
    times = times_in("tree/a=1/n=1")
    scenarios.wait(Duration.from_seconds(seconds_between))
    _ = sync_to("{options}option n=2")
    expect times_in("tree/a=1/n=1") == times
    expect sync_to("{options}option n=2") == ["keep     a=1/n=1", "keep     a=1/n=2"]
    for n in 1..=2 {
      folder: Path = "tree/a=1/n={n}"
      for newer in changed {
        for older in unchanged {
          expect is_a_second_newer("{folder}/{newer}", "{folder}/{older}")
        }
      }
    }
  })
}

fn times_in(folder: Path) -> List<FileTime> {
  on_machine(() => io.list(folder).map(entry => entry.stat.modified))
}
