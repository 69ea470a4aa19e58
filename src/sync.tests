// What happens to a tree when its plan or its inputs change.
import file_details
import server/scenarios { remove_file, run_command, write_file }
import ./machine {
  exists, fuel, names_in_tree, on_machine, own_files, refused, sync_to, text_of, tires, with_inputs,
  write_plan,
}

// Builds a folder for each tire, and plays the simulator in both.
fn with_finished_runs(scene: fn()) {
  with_inputs(() => {
    _ = sync_to(tires)
    for name in ["soft", "hard"] {
      write_file("tree/tires={name}/laps", "laps on {name}")
      write_file("tree/tires={name}/out/time", "time on {name}")
    }

    scene()
  })
}

fn has_run(folder: Str, tire: Str) -> Bool {
  text_of("tree/{folder}/laps") == "laps on {tire}"
    and text_of("tree/{folder}/out/time") == "time on {tire}"
}

test "a new option adds folders, and leaves the others" with scenarios {
  with_finished_runs(() => {
    expect sync_to("{tires}option tires=wet\nset car: wing = 9") == [
      "keep     tires=soft (has results)",
      "keep     tires=hard (has results)",
      "add      tires=wet",
    ]
    expect has_run("tires=soft", "soft") and text_of("tree/tires=wet/laps") == ""
  })
}

test "results follow their inputs when two options swap names" with scenarios {
  with_finished_runs(() => {
    expect sync_to("option tires=soft\noption tires=hard\nreplace tires = soft") == [
      "rename   tires=hard -> tires=soft (has results)",
      "rename   tires=soft -> tires=hard (has results)",
    ]
    expect has_run("tires=soft", "hard") and has_run("tires=hard", "soft")
    expect not exists("tree/retired")
  })
}

test "results survive a group's coming, moving and going" with scenarios {
  with_finished_runs(() => {
    _ = sync_to("{tires}{fuel}")
    expect has_run("tires=soft/fuel=light", "soft")
    expect text_of("tree/tires=soft/fuel=heavy/laps") == ""

    _ = sync_to("{fuel}{tires}")
    expect has_run("fuel=light/tires=hard", "hard") and not exists("tree/tires=hard")

    _ = sync_to(tires)
    expect has_run("tires=soft", "soft") and has_run("tires=hard", "hard")
  })
}

test "repeat runs keep their own results when they're regrouped or restored" with scenarios {
  with_inputs(() => {
    runs = "option run=b\noption run=a\n"
    expect sync_to(runs) == ["add      run=b", "add      run=a"]
    for name in ["a", "b"] { write_file("tree/run={name}/out", name) }
    expect sync_to("{runs}option w=dry") == [
      "rename   run=b -> run=b/w=dry (has results)",
      "rename   run=a -> run=a/w=dry (has results)",
    ]
    expect sync_to("option w=fine\noption run=c\n{runs}") == [
      "add      w=fine/run=c",
      "rename   run=b/w=dry -> w=fine/run=b (has results)",
      "rename   run=a/w=dry -> w=fine/run=a (has results)",
    ]

    _ = sync_to("option kg=1\nset car: kg = 1")
    expect sync_to(runs)[0] == "restore  retired/1/w=fine/run=b -> run=b (has results)"
    for name in ["a", "b"] { expect text_of("tree/run={name}/out") == name }
  })
}

test "results are retired with their option, and come back with it" with scenarios {
  with_finished_runs(() => {
    expect sync_to("{tires}forbid tires=soft")[1]
      == "retire   tires=soft -> retired/1/tires=soft (has results)"
    expect has_run("retired/1/tires=soft", "soft") and not exists("tree/tires=soft")
    expect sync_to("{tires}forbid tires=soft") == ["keep     tires=hard (has results)"]

    expect sync_to(tires)[0] == "restore  retired/1/tires=soft -> tires=soft (has results)"
    expect has_run("tires=soft", "soft") and not exists("tree/retired")
  })
}

test "a change to any base file retires the results, with the inputs that made them"
    with scenarios {
  with_finished_runs(() => {
    name = each("car", "laps", "track/mesh")
    live = "tree/tires=soft/{name}"
    write_file("base/{name}", "new")
    expect text_of(live) != "new"

    _ = sync_to(tires)
    expect text_of(live) == "new" and not exists("tree/tires=soft/out")
    expect has_run("retired/1/tires=soft", "soft")
    expect text_of("tree/retired/1/tires=soft/track/mesh") == "mesh"
  })
}

test "a change to a base file only matters to the variants that use it" with scenarios {
  with_finished_runs(() => {
    write_file("base/tires", "harder")
    expect sync_to(tires) == [
      "keep     tires=soft (has results)",
      "add      tires=hard",
      "retire   tires=hard -> retired/1/tires=hard (has results)",
    ]
  })
}

test "a variant that was edited by hand is retired, and stays retired" with scenarios {
  with_finished_runs(() => {
    write_file("tree/tires=soft/car", "kg = 1")
    expect sync_to(tires)[2] == "retire   tires=soft -> retired/1/tires=soft (car was changed)"
    expect sync_to(tires) == ["keep     tires=soft", "keep     tires=hard (has results)"]
    expect text_of("tree/retired/1/tires=soft/car") == "kg = 1"
  })
}

test "the user's own files stay, and stop a run if they're in its way" with scenarios {
  with_inputs(() => {
    _ = sync_to("{tires}{fuel}")
    write_file("tree/tires=soft/notes", "mine")
    write_plan(tires)
    expect run_command("plan tree")
      == refused("tires=soft/notes is in the way: move it out of the tree")
    expect exists("tree/tires=hard/fuel=heavy")

    _ = sync_to(fuel)
    expect text_of("tree/tires=soft/notes") == "mine" and not exists("tree/tires=hard")

    write_file("tree/tires=hard", "mine")
    write_plan("{tires}{fuel}")
    expect run_command("plan tree") == refused("tires=hard is in the way: move it out of the tree")
  })
}

test "a file named retired stops a run that moves a folder, and its dry run" with scenarios {
  with_inputs(() => {
    expect sync_to("option a=1\nset car: kg = 40") == ["add      a=1"]
    write_file("tree/retired", "my notes")
    write_file("tree/a=1/out", "r")
    write_plan("option a=2\nset car: kg = 40")
    for command in ["--dry-run plan tree", "plan tree"] {
      expect run_command(command) == refused("retired is in the way: move it out of the tree")
    }

    expect sync_to("option a=1\nset car: kg = 40\noption a=3\nset car: kg = 90")
      == ["keep     a=1 (has results)", "add      a=3"]
  })
}

test "a folder that has lost its record is the user's" with scenarios {
  with_finished_runs(() => {
    remove_file("tree/tires=soft/.variant")
    expect run_command("plan tree").stderr.contains("tires=soft/laps is in the way")
    expect has_run("tires=soft", "soft")
  })
}

test "another tree inside this one keeps its results" with scenarios {
  with_inputs(() => {
    _ = sync_to(tires)
    expect run_command("plan tree/track=monza").exit_code == 0
    write_file("tree/track=monza/tires=soft/time", "1:21")

    expect sync_to(tires) == ["keep     tires=soft", "keep     tires=hard"]
    expect text_of("tree/track=monza/tires=soft/time") == "1:21"
  })
}

// Describes everything in a folder of the tree.
fn contents_of(place: Str) -> List<Text> {
  entries = on_machine(() => io.Folder.open_to_read("tree").walk(place, enter: _ => true))
  own_files(entries.map(entry => "{place}/{entry.name}")).filter(line => line.starts_with("tree/"))
}

test "wherever another tree is, a run changes nothing in it" with scenarios {
  with_inputs(() => {
    _ = sync_to(tires)
    place =
      each("monza", "fuel=light", "fuel=light/year=1", "fuel=none", "retired/1", "retired/1/a=b")
    write_plan(each(tires, fuel))
    expect run_command("plan tree/{place}").exit_code == 0
    before = contents_of(place)

    // The last two need fuel=light as a variant, and as a folder above some.
    (options, in_the_way) = each(
      ("{tires}", false),
      ("{fuel}", place.starts_with("fuel=light")),
      ("{fuel}{tires}", place == "fuel=light"),
    )
    write_file("outer", machine.header + options)
    result = run_command("outer tree")
    expect contents_of(place) == before
    if in_the_way {
      expect result == refused("{place} is in the way: move it out of the tree")
    } else {
      expect result.exit_code == 0
    }
  })
}

test "whatever is where a run needs a folder, it and its dry run refuse, and change nothing"
    with scenarios {
  with_finished_runs(() => {
    unused = "option tires=wet\nset car: wing = 9"
    _ = sync_to("{tires}{unused}")
    place = each("retired", ".variants", ".variants/store", ".variants/scratch")
    target = each("", "/tmp", "nowhere")
    on_machine(() => io.Folder.open_to_edit("tree").remove_tree(place))
    if target == "" {
      write_file("tree/{place}", "mine")
    } else {
      machine.symlink(target, "tree/{place}")
    }

    // These keep, add, rename, retire and remove.
    (options, moves) = each(
      ("{tires}{unused}", false),
      ("{tires}{unused}\noption tires=new", false),
      ("{tires}{unused}\n{fuel}", true),
      ("{unused}", true),
      ("{tires}", true),
    )
    write_plan(options)
    before = whole_tree()
    preview = run_command("-n plan tree")
    expect run_command("plan tree") == preview

    is_cleared = place == ".variants/scratch" and target == ""
    if (place == "retired" and not moves) or is_cleared {
      expect preview.exit_code == 0
    } else {
      expect preview == refused("{place} is in the way: move it out of the tree")
      expect whole_tree() == before
    }
  })
}

fn whole_tree() -> List<Text> { own_files(names_in_tree()) }

// Makes `to` another name for `from`, as `cp -al` and tools that merge duplicates do.
fn hard_link(from: Str, to: Str) {
  on_machine(() => {
    here = io.Folder.open_to_edit(".")
    here.remove(to)
    file_details.make_hard_link_in(here, from, to)
  })
}

test "two variants whose written files have been merged aren't passed as sound" with scenarios {
  with_inputs(() => {
    _ = sync_to(tires)
    hard_link("tree/tires=soft/laps", "tree/tires=hard/laps")
    result = run_command("plan tree")
    expect result.exit_code == 1
    for name in ["soft", "hard"] { expect result.stderr.contains("tires={name}/laps") }
  })
}

test "no variant gets a folder whose written file has a name anywhere else" with scenarios {
  with_finished_runs(() => {
    folder = each("tires=soft", "retired/1/tires=soft")
    if folder != "tires=soft" { _ = sync_to("option tires=hard") }
    file = "{folder}/{each("laps", "track/cache")}"
    other = each("tree/tires=hard/out/copy", "tree/copy", "copy")
    hard_link("tree/{file}", "tree/{folder}/out/checkpoint")
    hard_link("tree/{file}", other)

    options = tires.replace("tires=soft", each("tires=soft", "tires=red"))
    write_plan(options)
    for command in ["-n plan tree", "plan tree"] {
      expect run_command(command) == refused(
        "{file} is written by the simulator, but has a hard link outside its variant: make one a copy"
      )
    }

    // A second name in its own folder does no harm, and nor does one for a file that's only read.
    on_machine(() => io.Folder.open_to_edit(".").remove(other))
    hard_link("tree/{folder}/car", "car")
    expect sync_to(options)[0].ends_with("(has results)")
  })
}

test "retired results may be merged" with scenarios {
  with_finished_runs(() => {
    _ = sync_to("option kg=1\nset car: kg = 1")
    hard_link("tree/retired/1/tires=soft/laps", "tree/retired/1/tires=hard/laps")
    expect sync_to("option kg=1\nset car: kg = 1") == ["keep     kg=1"]
  })
}
