// Notices a simulator that's still running in a folder. One that outlived a move could write its
// results by their old path, into a folder that by then has other inputs.
import io
import ./refusal { Refusal }

// Refuses if another program has locked any of these folders, or is writing a file in one.
pub fn check_idle(top: io.Folder, paths: [Text]) {
  reasons = paths.filter_map(path => {
    sign = try sign_of_use(top.subfolder(path))
    "{path} is in use: {sign}"
  })

  if not reasons.is_empty() { fail Refusal { reasons } }
}

pub fn is_locked(folder: io.Folder) -> Bool {
  _lock = folder.lock(wait: 0s, shared: true) catch io.Error { reason: :busy, .. } { return true }
  false
}

fn sign_of_use(folder: io.Folder) -> Text? {
  _lock = folder.lock(wait: 0s, shared: true) catch io.Error { reason: :busy, .. } {
    return "it's locked"
  }

  // Results that this user can't read can still be moved.
  entries =
    folder.walk(enter: _ => true, on_failure: (_, e) => if e.reason is not :denied { fail e })
  for entry in entries {
    if entry.stat.kind is :file and folder.is_open_for_writing(entry.name) == true {
      return "{entry.name} is open for writing"
    }
  }

  none
}
