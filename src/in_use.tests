import file_details
import server/scenarios { run_command, write_file }
import ./machine { exists, fuel, on_machine, refused, sync_to, tires, with_inputs, write_plan }

test "a locked folder stops a run before anything has changed" with scenarios {
  with_inputs(() => {
    _ = sync_to(tires)
    write_plan("{tires}{fuel}")
    lock = on_machine(() => io.lock("tree/tires=soft/"))
    expect run_command(each("plan tree", "-n plan tree"))
      == refused("tires=soft is in use: it's locked")
    expect not exists("tree/tires=hard/fuel=light")

    _ = take lock
    expect run_command("plan tree").exit_code == 0
  })
}

test "a file that's being written stops a run, unless its folder stays" with scenarios {
  with_inputs(() => {
    _ = sync_to(tires)
    write_file("tree/tires=soft/out/log", "")
    _log = on_machine(() => io.open_to_write("tree/tires=soft/out/log"))
    write_plan(fuel)
    expect run_command("plan tree") == refused("tires=soft is in use: out/log is open for writing")
    expect sync_to("{tires}option tires=wet").size == 3
  })
}

test "a linked file isn't swapped for a copy while the simulator has it open" with scenarios {
  with_inputs(() => {
    _ = sync_to("option tires=hard")
    _mesh = on_machine(() => {
      file_details.chmod("tree/tires=hard/track/mesh", 0o644)
      io.open_to_write("tree/tires=hard/track/mesh")
    })

    write_plan("writes track/mesh\noption tires=hard")
    expect run_command(each("plan tree", "-n plan tree"))
      == refused("tires=hard is in use: track/mesh is open for writing")
  })
}
