// Runs one variant's command in its folder, and keeps what came of it in the folder's record.
import exec
import io
import net
import system
import ./digest
import ./hard_links
import ./inspection { compare }
import ./recipes { Recipes, Variant }
import ./record { Record, Run }
import ./tree { draft, scratch }

// How long whatever a command leaves running gets to end, before it's killed.
const time_for_leftovers = 3s

pub type Outcome =
  | done
  | skipped
  | exited(code: Int)
  | killed(signal: Int)
  | left_running
  | changed(name: Text)
  | error(io.Error)

// An unused folder that has been locked and recorded as started.
type Reservation { folder: io.Folder, lock: io.Lock, started: Record }

// Dropping it stops the command, and unlocks its folder.
pub type Simulator { command: Text, child: exec.Child, reserved: Reservation }

// Returns none if the variant's folder has to be skipped.
pub fn Simulator.start(
  tree_path: Path,
  variant: Variant,
  recipes: Recipes,
  edit digests: digest.Cache,
) -> Simulator? {
  // The command only starts in a locked folder that was found just as it was built, with this
  // variant's inputs, none of them shared and written, and nothing started before.
  claim before exec.start(_, _) {
    last record.load returned some(found)
      and found.run is none
      and found.inputs().fingerprint() == variant.fingerprint
      and last compare(built: found) returned :nothing
      and last hard_links.shares_written_file(built: found) returned false
  }

  claim before open_locked(_, opened) { opened == variant.folder }
  claim before record.load(_) { io.Folder.lock(wait: 0s, shared: false) returned _ }

  // By then its record durably says so, which rules out a second start.
  claim before exec.start(_, _) {
    io.Folder.rename(to: record.file_name, durable: true) returned _
  }

  claim before Record.replace_in(saved, _, _, _) {
    last record.load returned some(found)
      and variant.command is some(command)
      and saved == Record { ..found, run: Run { command, is_finished: false } }
  }

  // The shell is given the variant's own command.
  claim before exec.start(started, _) {
    variant.command is some(command)
      and started == exec.any_program("/bin/sh", ["-c", "--", command])
  }

  claim exec.start.calls.size <= 1
  claim if succeeds and result is none { exec.start never called and io.Folder.rename never called }

  // No result is deleted or replaced.
  claim before io.Folder.remove_tree(_, deleted) { deleted == scratch }
  claim before io.Folder.rename(_, from, to) { from == draft and to == record.file_name }
  claim never uses files except [
    files.read,
    io.Folder.open_to_edit,
    io.Folder.lock,
    io.Folder.make_folders,
    io.Folder.sync,
    io.Folder.stage,
    io.Folder.rename,
    io.Folder.create_new,
    io.Folder.remove_folder_if_empty,
    io.Folder.remove_tree,
    exec.start,
  ]

  command = variant.command else panic("--run is refused if the plan has no `run` line")
  reserved = try reserve(command, tree_path, variant, recipes, edit digests)
  Simulator { command, child: start_shell(command, reserved), reserved }
}

pub fn Simulator.wait(self, recipes: Recipes, edit digests: digest.Cache) -> Outcome {
  // A folder is only recorded as finished once its command has exited with 0, and after that its
  // inputs were found unchanged and all that's in it was synced.
  claim before Record.save(_, _, _, _) {
    last exec.wait_for_end returned :exited(0)
      and last compare(built: @reserved.started, is_wanted: true) returned :nothing | :results
      and io.Folder.sync_tree(_, "") returned _
  }

  // All of its work has to be known to have ended without being killed.
  claim before Record.save(_, _, _, _) {
    last exec.wait_and_kill_leftovers returned some(false) and Exec.signal never called
  }

  claim before compare(recipes: under) {
    identical(under, recipes) and exec.wait_for_end returned :exited(0)
  }

  claim before io.Folder.sync_tree(_, _) { exec.wait_for_end returned :exited(0) }

  // It's reported as done just when that record is durable, and nothing else is written.
  claim if succeeds { (result is :done) == (Record.save(durable: true) returned _) }
  claim before Record.save(saved, _, name, _) {
    name == record.file_name
      and saved == Record { ..@reserved.started, run: Run { command: @command, is_finished: true } }
  }

  claim never uses files except [files.read, io.Folder.sync_tree, Record.save]

  was_cut_off = wait_for_work(@child)
  match exec.wait_for_end(@child) {
    :exited(0) if was_cut_off => :left_running
    :exited(0) => finish(@command, @reserved, recipes, edit digests)
    :exited(code) => :exited(code)
    :killed(signal) => :killed(signal)
    :gone | :timed_out => fail shell_error(:canceled)
  }
}

fn reserve(
  command: Str,
  tree_path: Path,
  variant: Variant,
  recipes: Recipes,
  edit digests: digest.Cache,
) -> Reservation? {
  top = io.Folder.open_to_edit(tree_path) catch io.Error { reason: :missing, .. } { return none }

  // So nothing starts during an update, and an update's own brief locks don't cause a skip.
  _tree_lock = top.lock()
  (folder, lock, built) = try open_locked(top, variant.folder)
  if built.inputs().fingerprint() != variant.fingerprint
      or compare(folder, built, recipes, is_wanted: false, edit digests) is not :nothing
      or hard_links.shares_written_file(folder, built, recipes) {
    return none
  }

  // It's written elsewhere, because a leftover temporary file here would look like a result.
  started = Record { ..built, run: Run { command, is_finished: false } }
  tree.prepare(top)
  started.replace_in(folder, drafts: top, draft)
  _ = top.remove_folder_if_empty(scratch, durable: false)
  Reservation { folder, lock, started }
}

// Returns none if there's no variant's folder at `path`, or someone else has locked it.
fn open_locked(top: io.Folder, path: Str) -> (io.Folder, io.Lock, Record)? {
  {
    folder = top.subfolder(path)
    lock = folder.lock(wait: 0s)
    built = try record.load(folder)
    some((folder, lock, built))
  } catch io.Error { reason: :missing | :not_folder | :link | :busy, .. } {
    none
  }
}

fn start_shell(command: Str, reserved: Reservation) -> exec.Child {
  log = for_child(reserved.folder.create_new(record.log_name, replacing: none).handle)
  lock = for_child(reserved.lock.file)

  // As a tree, it only ends once all that it started has ended or been killed, which also happens
  // if this program dies. Its copy of the lock lasts until then.
  options = exec.Start {
    input: :discard,
    output: :conn(log.id()),
    error: :same_as_output,
    extra_fds: [lock.id()],
    group: :tree(time_for_leftovers),
  }.in_folder(reserved.folder.handle) catch reason {
    fail shell_error(reason)
  }

  match exec.start(exec.any_program("/bin/sh", ["-c", "--", command]), options) {
    :started(child) => child
    :not_runnable => fail shell_error(:invalid)
    :failed(reason) => fail shell_error(reason)
  }
}

// Waits for the shell and all that it started, and returns whether any of that may have had to be
// killed. The shell's status is left to be collected.
fn wait_for_work(child: exec.Child) -> Bool {
  // With this on, the only stop that's reported is for using the terminal, which would last
  // forever.
  Exec.defer_reaping(child, true)
  is_stuck = Exec.wait(child) is :stopped(_)
  if is_stuck { _ = Exec.signal(child, :kill, group: true) }

  had_leftovers = exec.wait_and_kill_leftovers(child) != false
  Exec.defer_reaping(child, false)
  is_stuck or had_leftovers
}

fn for_child(file: system.OpenFile) -> net.Conn {
  match Exec.from_file(file, 0) {
    :ok(conn) => conn
    :failed(reason) => fail shell_error(reason)
  }
}

fn shell_error(reason: system.FsError) -> io.Error { io.Error { path: "/bin/sh", reason } }

// Judges a folder whose command has exited with 0.
fn finish(
  command: Str,
  reserved: Reservation,
  recipes: Recipes,
  edit digests: digest.Cache,
) -> Outcome {
  if not reserved.started.is_saved_in(reserved.folder) { return :changed(record.file_name) }
  difference = compare(reserved.folder, reserved.started, recipes, is_wanted: true, edit digests)
  if difference is :input(name) { return :changed(name) }

  reserved.folder.sync_tree()
  Record { ..reserved.started, run: Run { command, is_finished: true } }.save(
    reserved.folder,
    record.file_name,
    durable: true,
  )
  :done
}
