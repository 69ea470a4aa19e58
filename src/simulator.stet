// Runs the plan's command in one variant's folder, and keeps what came of it in the folder's
// record.
import exec
import io
import net
import system
import ./digest
import ./hard_links
import ./inspection { compare }
import ./plan { Plan }
import ./recipes { Variant }
import ./record { Record, Run }
import ./tree { draft, scratch }

pub type Outcome =
  | done
  | skipped
  | exited(code: Int)
  | killed(signal: Int)
  | changed(name: Text)
  | error(io.Error)

// An unused folder that has been locked and recorded as started.
type Reservation { folder: io.Folder, lock: io.Lock, started: Record }

// Dropping it stops the command, and unlocks its folder.
pub type Simulator { command: Text, child: exec.Child, reserved: Reservation }

// `path` is the tree's. Returns none if the variant's folder has to be skipped.
pub fn Simulator.start(
  command: Str,
  path: Path,
  variant: Variant,
  plan: Plan,
  edit digests: digest.Cache,
) -> Simulator? {
  reserved = try reserve(command, path, variant, plan, edit digests)
  Simulator { command, child: start_shell(command, reserved), reserved }
}

pub fn Simulator.wait(self, plan: Plan, edit digests: digest.Cache) -> Outcome {
  match wait_for_shell(@child) {
    :exited(0) => finish(@command, @reserved, plan, edit digests)
    :exited(code) => :exited(code)
    :killed(signal) => :killed(signal)
    :gone | :timed_out => fail shell_error(:canceled)
  }
}

fn reserve(
  command: Str,
  path: Path,
  variant: Variant,
  plan: Plan,
  edit digests: digest.Cache,
) -> Reservation? {
  top = io.Folder.open_to_edit(path) catch io.Error { reason: :missing, .. } { return none }

  // So nothing starts during an update, and an update's own brief locks don't cause a skip.
  _tree_lock = top.lock()
  (folder, lock, built) = try open_locked(top, variant.folder)
  if built.inputs().fingerprint() != variant.fingerprint
      or compare(folder, built, plan, is_wanted: false, edit digests) is not :nothing
      or hard_links.shares_written_file(folder, built, plan) {
    return none
  }

  // It's written elsewhere, because a leftover temporary file here would look like a result.
  started = Record { ..built, run: Run { command, is_finished: false } }
  tree.prepare(top)
  started.replace_in(folder, drafts: top, draft)
  _ = top.remove_folder_if_empty(scratch, durable: false)
  Reservation { folder, lock, started }
}

// Returns none if there's no variant's folder at `path`, or someone else has locked it.
fn open_locked(top: io.Folder, path: Str) -> (io.Folder, io.Lock, Record)? {
  {
    folder = top.subfolder(path)
    lock = folder.lock(wait: 0s)
    built = try record.load(folder)
    some((folder, lock, built))
  } catch io.Error { reason: :missing | :not_folder | :link | :busy, .. } {
    none
  }
}

fn start_shell(command: Str, reserved: Reservation) -> exec.Child {
  log = for_child(reserved.folder.create_new(record.log_name, replacing: none).handle)
  lock = for_child(reserved.lock.file)

  // As a tree, it only ends once all that it started has been killed, which also happens if this
  // program dies. Its copy of the lock lasts until then.
  options = exec.Start {
    input: :discard,
    output: :conn(log.id()),
    error: :same_as_output,
    extra_fds: [lock.id()],
    group: :tree(0s),
  }.in_folder(reserved.folder.handle) catch reason {
    fail shell_error(reason)
  }

  match exec.start(exec.any_program("/bin/sh", ["-c", "--", command]), options) {
    :started(child) => child
    :not_runnable => fail shell_error(:invalid)
    :failed(reason) => fail shell_error(reason)
  }
}

fn wait_for_shell(child: exec.Child) -> exec.StopResult {
  // With this on, the only stop that's reported is for using the terminal, which would last
  // forever.
  Exec.defer_reaping(child, true)
  if Exec.wait(child) is :stopped(_) { return exec.stop(child, :kill, forever) }

  // Leftovers are no failure. Unless it's asked about them, the runtime prints a warning.
  _ = exec.wait_and_kill_leftovers(child)
  Exec.defer_reaping(child, false)
  exec.wait_for_end(child)
}

fn for_child(file: system.OpenFile) -> net.Conn {
  match Exec.from_file(file, 0) {
    :ok(conn) => conn
    :failed(reason) => fail shell_error(reason)
  }
}

fn shell_error(reason: system.FsError) -> io.Error { io.Error { path: "/bin/sh", reason } }

// Judges a folder whose command has exited with 0.
fn finish(command: Str, reserved: Reservation, plan: Plan, edit digests: digest.Cache) -> Outcome {
  if not reserved.started.is_saved_in(reserved.folder) { return :changed(record.file_name) }
  difference = compare(reserved.folder, reserved.started, plan, is_wanted: true, edit digests)
  if difference is :input(name) { return :changed(name) }

  reserved.folder.sync_tree()
  Record { ..reserved.started, run: Run { command, is_finished: true } }.save(
    reserved.folder,
    record.file_name,
    durable: true,
  )
  :done
}
