import file_details
import io
import system
import server/scenarios { write_file }
import ./machine { metadata, on_machine, sync_to, text_of, with_inputs }

fn chmod(name: Str, mode: Int) {
  on_machine(() => file_details.chmod(system.any_path(name), mode))
}

fn mode_of(name: Str) -> Int { metadata(system.any_path(name)).mode }

// Returns all that's at or below `name` for a user who owns none of it, and is in this group.
fn readable_by(group: Int, name: Str) -> List<Text> {
  path = system.any_path(name)
  found = metadata(path)
  rights = if found.group == group { found.mode >> 3 } else { found.mode }
  if found.kind is :file and (rights & 0o4) != 0 { return [text_of(name) else panic("it's there")] }
  if found.kind is not :folder or (rights & 0o1) == 0 { return [] }
  on_machine(() => io.list_names(path)).flat_map(inner => readable_by(group, "{name}/{inner}"))
}

const outsiders = 99

test "a private folder stays private, even if its file is linked" with scenarios {
  with_inputs(() => {
    write_file("base/secret/plan", "one stop")
    chmod("base/secret", 0o700)
    chmod("base/track", 0o577)
    chmod("base", 0o751)
    _ = sync_to("{each("", "link secret")}\noption a=1")
    expect not readable_by(outsiders, "tree").has("one stop")
    expect readable_by(outsiders, "tree").has("mesh")
    expect mode_of("tree/a=1") == 0o751 and mode_of("tree/a=1/track") == 0o777
    expect mode_of("tree/a=1/secret") == 0o700
  })
}

test "folders' permissions aren't inputs" with scenarios {
  with_inputs(() => {
    _ = sync_to("option a=1")
    write_file("tree/a=1/time", "1:21")
    chmod("base/track", 0o700)
    expect sync_to("option a=1\noption a=2") == ["keep     a=1 (has results)", "add      a=2"]
    expect mode_of("tree/a=1/track") == 0o755 and mode_of("tree/a=2/track") == 0o700

    // The stored copy was made while the folder was public.
    on_machine(() => io.remove_tree("tree/a=1"))
    expect not readable_by(outsiders, "tree").has("mesh")
  })
}
