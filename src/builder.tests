import server/scenarios { main_host, run_command, write_file }
import ./machine { exists, metadata, on_machine, sync_to, text_of, tires, with_inputs }

test "a linked file that the simulator starts to write is unshared, and results stay"
    with scenarios {
  with_inputs(() => {
    _ = sync_to(tires)
    write_file("tree/tires=soft/time", "1:21")
    options = "writes track/mesh\n{tires.replace("tires=soft", "tires=red")}"
    expect sync_to(options)
      == ["rename   tires=soft -> tires=red (has results)", "keep     tires=hard"]
    for tire in ["red", "hard"] {
      mesh = metadata("tree/tires={tire}/track/mesh")
      expect mesh.links == 1 and mesh.mode == 0o644
    }

    write_file("tree/tires=red/track/mesh", "rubbered in")
    expect text_of("tree/tires=hard/track/mesh") == "mesh"
    expect sync_to(options) == ["keep     tires=red (has results)", "keep     tires=hard"]
  })
}

test "a later variant shares the inputs of an earlier one" with scenarios {
  with_inputs(() => {
    _ = sync_to(tires)
    _ = sync_to("{tires}option tires=wet")
    expect metadata("tree/tires=wet/track/mesh")
      .is_same_file(metadata("tree/tires=soft/track/mesh"))
  })
}

test "an option's own version of a linked file is shared only where it's chosen" with scenarios {
  with_inputs(() => {
    _ = sync_to("link tires\n{tires}{machine.fuel}")
    soft = metadata("tree/tires=soft/fuel=light/tires")
    expect soft.is_same_file(metadata("tree/tires=soft/fuel=heavy/tires"))
    expect text_of("tree/tires=hard/fuel=heavy/tires") == "hard"
  })
}

test "a stored input that was made executable isn't linked to again" with scenarios {
  with_inputs(() => {
    _ = sync_to(tires)
    on_machine(() => file_details.chmod("tree/tires=soft/track/mesh", 0o555))
    expect sync_to(tires).count(line => line.starts_with("retire")) == 2
    expect sync_to(tires) == ["keep     tires=soft", "keep     tires=hard"]
  })
}

test "a disk that makes every file executable fails the build" with scenarios {
  with_inputs(() => {
    machine.write_plan(tires)
    main_host().edit_disk(disk => disk.fixed_mode = 0o777)
    result = run_command("plan tree")
    expect result.exit_code == 3 and result.stderr.contains("support")
    expect not exists("tree/tires=soft")
  })
}
