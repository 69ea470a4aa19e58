import file_details
import io
import system
import server/scenarios { run_command, write_file }
import ./machine {
  metadata, on_machine, run_with_pause, symlink, sync_to, text_of, with_inputs, write_plan,
}

fn chmod(name: Str, mode: Int) {
  on_machine(() => file_details.chmod(system.any_path(name), mode))
}

fn mode_of(name: Str) -> Int { metadata(system.any_path(name)).mode }

// Returns all that's at or below `name` for a user who owns none of it, and is in this group.
fn readable_by(group: Int, name: Str) -> List<Text> {
  path = system.any_path(name)
  found = metadata(path)
  rights = if found.group == group { found.mode >> 3 } else { found.mode }
  if found.kind is :file and (rights & 0o4) != 0 { return [text_of(name) else panic("it's there")] }
  if found.kind is not :folder or (rights & 0o1) == 0 { return [] }
  on_machine(() => io.list_names(path)).flat_map(inner => readable_by(group, "{name}/{inner}"))
}

const team = 7
const outsiders = 99

test "a private folder stays private, even if its file is linked" with scenarios {
  with_inputs(() => {
    write_file("base/secret/plan", "one stop")
    chmod("base/secret", 0o700)
    chmod("base/track", 0o577)
    chmod("base", 0o751)
    _ = sync_to("{each("", "link secret")}\noption a=1")
    expect not readable_by(outsiders, "tree").has("one stop")
    expect readable_by(outsiders, "tree").has("mesh")
    expect mode_of("tree/a=1") == 0o751 and mode_of("tree/a=1/track") == 0o777
    expect mode_of("tree/a=1/secret") == 0o700
  })
}

test "folders' permissions aren't inputs" with scenarios {
  with_inputs(() => {
    _ = sync_to("option a=1")
    write_file("tree/a=1/time", "1:21")
    chmod("base/track", 0o700)
    expect sync_to("option a=1\noption a=2") == ["keep     a=1 (has results)", "add      a=2"]
    expect mode_of("tree/a=1/track") == 0o755 and mode_of("tree/a=2/track") == 0o700

    // The stored copy was made while the folder was public.
    on_machine(() => io.remove_tree("tree/a=1"))
    expect not readable_by(outsiders, "tree").has("mesh")
  })
}

table Rights     | bits: Int {
  read_and_enter | 0o5
  nothing        | 0o0
  enter          | 0o1
  list           | 0o4
  everything     | 0o7
}

data Access { group: Rights, others: Rights, is_teams: Bool }

// Ways for the file to get a name in a variant that isn't below its own folders.
type Detour = link_to_file | link_to_folder | replacement | link_to_replaced_file

fn Detour.set_up(self) -> Str {
  match self {
    :link_to_file | :link_to_replaced_file => symlink("../secret/inner/plan", "base/open/plan")
    :link_to_folder => symlink("../secret/inner", "base/open/inner")
    :replacement => return "replace open/notes = base/secret/inner/plan"
  }

  if self is :link_to_replaced_file { "replace secret/inner/plan = next" } else { "" }
}

test "the tree shows a file to just those whom the base's folders let in" (
  accesses: [Access; 4],
  detour: Detour?,
  is_linked: Bool,
  is_written_later: Bool,
) with scenarios {
  set_time_limit(120s)
  with_inputs(() => {
    for name in ["base/secret/inner/plan", "next"] { write_file(name, "one stop") }
    write_file("base/open/notes", "")
    options = "{if is_linked { "link *" } else { "" }}\noption a=1\n{detour?.set_up() else ""}"
    folders = ["", "/secret", "/secret/inner", "/open"]
    for at, access in accesses {
      name = "base{folders[at]}"
      chmod(name, 0o500 + access.group.bits * 8 + access.others.bits)
      if access.is_teams {
        on_machine(() => file_details.chown(system.any_path(name), none, team))
      }
    }

    _ = sync_to(options)
    if is_written_later { _ = sync_to("writes open\n{options}") }
    for name in folders {
      expect mode_of("tree/a=1{name}") == (mode_of("base{name}") | 0o700)
    }

    for group in [metadata("tree").group, team, outsiders] {
      expect readable_by(group, "tree").has("one stop")
        == readable_by(group, "base").has("one stop")
    }
  })
}

test "a private folder's file can't be read at any moment of a run" with scenarios {
  set_time_limit(300s)
  with_inputs(() => {
    chmod("base/track", 0o700)
    write_file("base/track/cache", "mesh")
    write_plan("option a=1")
    (run, could_read) = run_with_pause(
      "plan tree",
      () => machine.exists("tree") and readable_by(outsiders, "tree").has("mesh"),
    )

    expect run.exit_code == 0 and could_read != true
  })
}

test "a link's copy stays readable if it's as well protected as its file" with scenarios {
  with_inputs(() => {
    symlink("track/mesh", "base/current")
    for name in ["base", "base/track"] { chmod(name, 0o750) }
    _ = sync_to("option a=1")
    expect mode_of("tree/a=1/current") == 0o644
  })
}

test "a new folder is mine, and if it can't have its group, mine gains no rights" with scenarios {
  with_inputs(() => {
    (user, mode, expected) = each((0, 0o3775, 0o3775), (3, 0o775, 0o755), (3, 0o705, 0o700))
    on_machine(() => file_details.chown("base/track", 5, team))
    chmod("base/track", mode)
    scenarios.main_host().edit_disk(disk => disk.user = user)
    _ = sync_to("option a=1")
    expect mode_of("tree/a=1/track") == expected and metadata("tree/a=1/track").user == user
  })
}

fn chgrp(name: Str, group: Int) {
  on_machine(() => file_details.chown(system.any_path(name), none, group))
}

fn can_read(group: Int, name: Str) -> Bool { not readable_by(group, name).is_empty() }

// The simulated disk has no ACLs, so test/permissions.py tries those.
test "each copy of a file can be read by just those who can read the file" (
  accesses: [Access; 2],
  is_linked: Bool,
  is_written_later: Bool,
  can_give_group: Bool,
) with scenarios {
  set_time_limit(120s)
  with_inputs(() => {
    // They have the same contents, so that one's stored copy could be taken for the other's.
    originals = ["base/plan", "next"]
    for at, access in accesses {
      write_file(originals[at], "stops = 1")
      chmod(originals[at], 0o600 + access.group.bits * 8 + access.others.bits)
      if access.is_teams { chgrp(originals[at], team) }
    }

    write_file("base/notes", "")
    for name in ["base/shortcut", "base/edited"] { symlink("plan", name) }
    changes = "option a=1\nreplace notes = next\nset edited: stops = 2"
    options = "{if is_linked { "link *" } else { "" }}\n{changes}"
    if not can_give_group { scenarios.main_host().edit_disk(disk => disk.user = 3) }
    _ = sync_to(options)
    if is_written_later { _ = sync_to("writes *\n{options}") }

    for group in [metadata("tree").group, team, outsiders] {
      if not originals.any(name => can_read(group, name)) {
        expect not readable_by(group, "tree").any(text => text.starts_with("stops"))
      }

      for (name, from) in [("plan", 0), ("shortcut", 0), ("edited", 0), ("notes", 1)] {
        has_group = can_give_group or not accesses[from].is_teams
        expect can_read(group, "tree/a=1/{name}")
          == if has_group {
            can_read(group, originals[from])
          } else {
            can_read(team, originals[from]) and can_read(outsiders, originals[from])
          }
      }
    }
  })
}

test "a new variant isn't linked to a stored copy that lets in others than its file does"
    with scenarios {
  with_inputs(() => {
    chmod("base/track/mesh", 0o640)
    chgrp("base/track/mesh", team)
    _ = sync_to("option a=1")
    write_file("tree/a=1/time", "1:21")
    match each(0..3) {
      0 => chmod("tree/a=1/track/mesh", 0o666)
      1 => chgrp("tree/a=1/track/mesh", outsiders)
      else => chgrp("base/track/mesh", outsiders)
    }

    before = metadata("tree/a=1/track/mesh")
    expect sync_to("option a=1\noption a=2") == ["keep     a=1 (has results)", "add      a=2"]
    for group in [team, outsiders] {
      expect can_read(group, "tree/a=2/track/mesh") == can_read(group, "base/track/mesh")
    }

    after = metadata("tree/a=1/track/mesh")
    expect after.group == before.group and after.mode == (before.mode & 0o555)
  })
}

test "a later variant shares a stored copy that couldn't have its group, or has an older tree's name"
    with scenarios {
  with_inputs(() => {
    chmod("base/track/mesh", each(0o640, 0o644))
    chgrp("base/track/mesh", team)
    user = each(0, 3)
    scenarios.main_host().edit_disk(disk => disk.user = user)
    _ = sync_to("option a=1\noption a=2")
    if each(false, true) {
      on_machine(() => {
        store = io.Folder.open_to_edit("tree/.variants/store")
        for name in store.list_names() { store.rename(name, name.trim_suffix("-{team}")) }
      })
    }

    _ = sync_to("option a=1\noption a=2\noption a=3\noption a=4")
    expect metadata("tree/a=4/track/mesh").links == 5

    // Once the group can be given, it is.
    scenarios.main_host().edit_disk(disk => disk.user = 0)
    _ = sync_to("option a=1\noption a=5\nset car: kg = 5")
    expect metadata("tree/a=5/track/mesh").group == team
  })
}

test "the umask still closes a copy" with scenarios {
  with_inputs(() => {
    scenarios.main_host().edit_disk(disk => disk.default_umask = 0o027)
    _ = sync_to("option a=1")
    expect mode_of("tree/a=1/car") == 0o640 and mode_of("tree/a=1/track/mesh") == 0o440
  })
}

test "a file with an ACL is closed if it can't have its group" {
  expect Permissions { mode: 0o644, group: team, acl: some([]) }.in_group(outsiders)
    == Permissions { mode: 0o600, group: outsiders, acl: none }
}
