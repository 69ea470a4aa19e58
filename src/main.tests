// These tests run the real main on a simulated machine.
import file_details
import server/scenarios { CommandResult, read_file, run_command, write_file }
import ./machine {
  car, exists, fuel, metadata, on_machine, refused, sync_to, tires, with_inputs, write_plan,
}

test "builds a folder for each permitted combination" with scenarios {
  with_inputs(() => {
    expect sync_to("{tires}{fuel}forbid tires=hard fuel=light") == [
      "add      tires=soft/fuel=light",
      "add      tires=soft/fuel=heavy",
      "add      tires=hard/fuel=heavy",
    ]

    expect read_file("tree/tires=soft/fuel=light/car") == car
    expect read_file("tree/tires=soft/fuel=heavy/car") == "wing = 1\nkg = 90\n"
    expect read_file("tree/tires=soft/fuel=heavy/tires") == "soft"
    expect read_file("tree/tires=hard/fuel=heavy/tires") == "hard"
    expect not exists("tree/tires=hard/fuel=light")
  })
}

test "only read-only files are shared, and never with the base" with scenarios {
  with_inputs(() => {
    on_machine(() => file_details.chmod("base/laps", 0o555))
    _ = sync_to(tires)
    mesh = metadata("tree/tires=soft/track/mesh")
    expect mesh.is_same_file(metadata("tree/tires=hard/track/mesh")) and mesh.mode == 0o444
    expect metadata("base/track/mesh").links == 1 and metadata("base/track/mesh").mode == 0o644
    for name in ["car", "laps", "tires"] { expect metadata("tree/tires=hard/{name}").links == 1 }
    expect metadata("tree/tires=hard/track/cache").links == 1
    expect metadata("tree/tires=hard/laps").mode == 0o755
  })
}

test "a misspelled `writes` is reported before its file can be shared" with scenarios {
  with_inputs(() => {
    write_file("plan", "base base\nlink track\nwrites track/cahce\n{tires}")
    expect run_command("plan tree")
      == refused("line 3: `writes track/cahce` matches nothing in the base folder")
    expect not exists("tree")
  })
}

test "a conflict is reported before anything is built" with scenarios {
  with_inputs(() => {
    write_plan("option wet=yes\nset car: kg = 70\n{fuel}")
    expect run_command("plan tree") == refused(
      `wet=yes (line 6) and fuel=heavy (line 9) set car: kg differently, to "70" and "90"`
    )
    expect not exists("tree")
  })
}

test "a name that can't go into the command is refused before anything is built, whatever the flags"
    with scenarios {
  with_inputs(() => {
    (command, quoted) = each((`echo {{lasp}}`, "`lasp`"), (`echo {{sky}}`, "sky=sun&rain"))
    write_plan("run {command}\noption laps=10\noption sky=dry\noption sky=sun&rain")
    result = run_command("{each("", "--run", "--dry-run", "--dry-run --run")} plan tree")
    expect result.exit_code == 1 and result.stdout == "" and result.stderr.contains(quoted)
    expect not exists("tree")
  })
}

test "a dry run says what a real one does, and changes nothing" with scenarios {
  with_inputs(() => {
    write_plan(tires)
    expect run_command("-n plan tree").stdout == "add      tires=soft\nadd      tires=hard\n"
    expect not exists("tree")

    _ = sync_to(tires)
    write_file("tree/tires=soft/time", "1:21")
    write_plan(fuel)
    preview = run_command("--dry-run plan tree")
    expect exists("tree/tires=soft/time") and not exists("tree/fuel=heavy")
    expect preview == run_command("plan tree") and preview.stdout.lines().size == 3
  })
}

test "a folder that isn't a tree is left alone" with scenarios {
  with_inputs(() => {
    write_plan(tires)
    write_file("tree/thesis", "")
    expect run_command("plan tree") == refused("tree isn't empty, and isn't a tree of variants")
    expect not exists("tree/.variants")
  })
}

test "a base folder can't have a file with the record's name" with scenarios {
  with_inputs(() => {
    write_plan(tires)
    write_file("base/.variant", "")
    expect run_command("plan tree")
      == refused("remove .variant from the base folder: that name is reserved")
  })
}

test "a base folder can't have the log's name at its top, if the plan has a command"
    with scenarios {
  with_inputs(() => {
    write_file("base/track/variant.log", "")
    expect sync_to("run sim\n{tires}").size == 2

    write_file(each("base/variant.log", "base/variant.log/old"), "")
    expect run_command("plan tree")
      == refused("remove variant.log from the base folder: that name is reserved")
    expect sync_to(tires).size == 4
  })
}

test "the plan can't be one of the inputs" with scenarios {
  with_inputs(() => {
    write_file("base/plan", "base .\noption a=1")
    expect run_command("base/plan tree")
      == refused("the plan has to be outside the base folder, which has it as plan")
  })
}

test "a link in the base folder can't lead to the plan" with scenarios {
  with_inputs(() => {
    write_file("plans/race", "base ../base\noption a=1")
    name = each("soft-link", "track/plans/race", "hard-link")
    on_machine(() => match name {
      "soft-link" => file_details.make_symlink("../plans/race", "base/soft-link")
      "track/plans/race" => file_details.make_symlink("../../plans", "base/track/plans")
      else => file_details.make_hard_link("plans/race", "base/hard-link")
    })

    expect run_command("plans/race tree")
      == refused("the plan has to be outside the base folder, which has it as {name}")
  })
}

test "a wrong command line exits with 2, and a missing plan with 3" with scenarios {
  with_inputs(() => {
    expect run_command("").exit_code == 2
    expect run_command("plan tree")
      == CommandResult { exit_code: 3, stderr: "variants: plan: no such file or folder\n" }
  })
}
