import file_details
import server/scenarios { run_command, write_file }
import ./machine {
  exists, metadata, on_machine, run_with_pause, simulate_in, sync_to, text_of, tires, with_inputs,
}

fn stored_count() -> Int { on_machine(() => io.list_names("tree/.variants/store").size) }

test "a folder with no results is removed, and not retired" with scenarios {
  with_inputs(() => {
    _ = sync_to(tires)
    expect sync_to("option tires=hard") == ["keep     tires=hard", "remove   tires=soft"]
    expect on_machine(() => io.list_names("tree")) == [".variants", "tires=hard"]
  })
}

test "a folder that gets results at the last moment is spared" with scenarios {
  with_inputs(() => {
    _ = sync_to(tires)
    write_file("tree/tires=soft/time", "1:21")
    spared = on_machine(() => {
      var digests = digest.Cache()
      top = io.Folder.open_to_edit("tree")
      remove_unused(top, ["tires=soft", "tires=hard"], machine.recipes_for(tires), edit digests)
    })

    expect spared == ["tires=soft"] and text_of("tree/tires=soft/time") == "1:21"
    expect not exists("tree/tires=hard")
  })
}

test "a result isn't deleted, at whatever moment of a run it's written" with scenarios {
  set_time_limit(300s)
  with_inputs(() => {
    _ = sync_to(tires)
    machine.write_plan("option tires=hard")
    (run, has_written) = run_with_pause(
      "plan tree",
      () => simulate_in("tree/tires=soft") or simulate_in("tree/retired/1/tires=soft"),
    )

    expect run.exit_code == 0 and not exists("tree/tires=soft")
    if has_written == true {
      expect text_of("tree/retired/1/tires=soft/time") == "1:21"
      expect run.stdout.contains("retired/1/tires=soft")
    } else {
      expect not exists("tree/retired")
    }
  })
}

test "a stored input lasts as long as a live or retired folder has it" with scenarios {
  with_inputs(() => {
    _ = sync_to(tires)
    write_file("tree/tires=soft/time", "1:21")
    write_file("base/track/mesh", "resurfaced")
    _ = sync_to(tires)
    expect stored_count() == 2

    on_machine(() => io.remove_tree("tree/retired"))
    _ = sync_to(tires)
    expect stored_count() == 1
  })
}

test "a linked input that was made writable is made read-only again" with scenarios {
  with_inputs(() => {
    _ = sync_to(tires)
    on_machine(() => file_details.chmod("tree/tires=soft/track/mesh", 0o666))
    expect sync_to(tires) == ["keep     tires=soft", "keep     tires=hard"]
    expect metadata("tree/tires=hard/track/mesh").mode == 0o444
  })
}

test "a write through a link retires every variant that shared it" with scenarios {
  with_inputs(() => {
    _ = sync_to(tires)
    on_machine(() => {
      file_details.chmod("tree/tires=soft/track/mesh", 0o644)
      io.open_to_write("tree/tires=soft/track/mesh").write_at(0, "mush")
    })

    expect sync_to(tires).count(line => line.ends_with("(track/mesh was changed)")) == 2
    expect text_of("tree/tires=hard/track/mesh") == "mesh" and text_of("base/track/mesh") == "mesh"
  })
}
