// Keeps whoever is shut out of an input, or of its folder in the base, from reading it in the tree.
import file_details
import io
import system
import unix { FileControl, FileInfo, Metadata }
import ./digest
import ./paths { ancestors_of }

const read_and_enter = 0o055  // for the group and for others
const acl_name = "system.posix_acl_access"

pub type Mode = Int where 0 <= it <= 0o777

// What decides who can use a file or a folder. `acl` leaves blank the rights that `mode` gives.
pub data Permissions { mode: Mode, group: Int, acl: List<u8>? }

pub fn Permissions.of(file: io.File) -> Permissions {
  found = file_details.metadata_of(file)
  Permissions.read(found, file.handle) catch reason { fail file.error(reason) }
}

fn Permissions.of_folder(folder: io.Folder) -> Permissions {
  found = file_details.metadata_of(folder)
  Permissions.read(found, folder.handle) catch reason { fail folder.error("", reason) }
}

fn Permissions.read(found: Metadata, handle: system.OpenFile) -> Permissions {
  acl: List<u8>? = match FileInfo.get_attribute(handle, acl_name) {
    :ok(own) => without_mode(own)
    :failed(:missing | :unsupported) => none
    :failed(reason) => fail reason
  }

  Permissions { mode: found.mode & 0o777, group: found.group, acl }
}

// After 4 bytes, an ACL has 8 for each entry: a tag, its rights and an id. Linux keeps the rights
// of three of them equal to the file's mode.
fn without_mode(take acl: List<u8>) -> List<u8> {
  (owner, mask, others) = (0x01, 0x10, 0x20)
  for at in 4..acl.size by 8 {
    if [owner, mask, others].has(acl[at]) { acl[at + 2] = 0 }
  }

  acl
}

pub fn Permissions.for_owner_only(self) -> Permissions {
  Permissions { ..self, mode: @mode & 0o700 }
}

pub fn Permissions.writable(self) -> Permissions { Permissions { ..self, mode: @mode | 0o600 } }

pub fn Permissions.read_only(self) -> Permissions {
  // Linux ignores an ACL whose mask is empty, so those whom it shuts out would count as others.
  empties_mask = @acl is not none and (@mode & 0o070) == 0o020
  Permissions { ..self, mode: (@mode & if empties_mask { 0o500 } else { 0o555 }) | 0o400 }
}

fn Permissions.in_group(self, group: Int) -> Permissions {
  if group == @group { return self }
  Permissions { mode: mode_in_other_group(@mode, @acl), group, acl: none }
}

// If a copy can't have its original's group, nobody else gets more than everyone had.
fn mode_in_other_group(mode: Int, acl: List<u8>?) -> Int {
  everyones = if acl is none { mode & (mode >> 3) & 0o7 } else { 0 }
  (mode & 0o7700) | (everyones << 3) | everyones
}

// Tells groups and ACLs apart, in a file's name.
pub fn Permissions.audience(self) -> Text {
  if @acl is some(acl) { "{@group}-{digest.of_bytes(acl)}" } else { "{@group}" }
}

// Whether a copy that has these can stand for a file that has `wanted`. It may be more closed, by a
// umask or the user's chmod.
pub fn Permissions.are_within(self, wanted: Permissions) -> Bool {
  allowed = wanted.in_group(@group)
  (rights, most) = (@mode & read_and_enter, allowed.mode & read_and_enter)
  rights == 0
    or (@acl == allowed.acl
      and if @acl is none { (rights & most) == rights } else { rights == most })
}

// Gives a new file this group and ACL. It has to have been created with this mode, where nobody
// else can open it yet. The umask still counts, unless there's an ACL.
pub fn Permissions.give_to(self, file: io.File) {
  created = Permissions.of(file)
  given = @in_group(
    if created.group == @group or try_group(file, @group) { @group } else { created.group }
  )
  var mode = if given.acl is none { given.mode & created.mode } else { given.mode }

  // The file may have inherited an ACL from the tree.
  needs_acl = given.acl != created.acl
  if needs_acl and not try_acl(file, given.acl) { mode &= 0o700 }
  if needs_acl or mode != created.mode { file_details.set_metadata(file, mode: mode) }
}

// Returns whether the file then has the group.
pub fn try_group(file: io.File, group: Int) -> Bool {
  file_details.set_metadata(file, group: group) catch io.Error {
    reason: :denied | :invalid | :unsupported,
    ..,
  } {}

  file_details.metadata_of(file).group == group
}

// Returns false if the disk can't keep this ACL.
fn try_acl(file: io.File, acl: List<u8>?) -> Bool {
  no_entries: List<u8> = [2, 0, 0, 0]
  match FileControl.set_attribute(file.handle, acl_name, acl else no_entries) {
    :done => true
    :failed(:invalid | :unsupported) => false
    :failed(reason) => fail file.error(reason)
  }
}

// Gives a new folder the mode, the group and the ACL of `from`, and its owner every right.
pub fn copy_to_folder(from: io.Folder, to: io.Folder) {
  owner = file_details.metadata_of(to).user  // As root, `copy_permissions` gives the folder away.
  var mode = file_details.metadata_of(from).mode | 0o700
  if not file_details.copy_permissions(from, to) {
    mode = mode_in_other_group(mode, Permissions.of_folder(from).acl)
  }

  file_details.set_metadata(to, mode: mode, user: owner)
}

// Returns what keeps people out of a folder, or none if it's open to everyone. Equal barriers shut
// out the same people. With no ACL, only the rights to read and enter count.
fn Permissions.barrier(self) -> Permissions? {
  if @acl is not none { return self }
  rights = @mode & read_and_enter
  if rights == read_and_enter { none } else { Permissions { ..self, mode: rights } }
}

// The folders of the base that not everyone may read and enter, each with its barrier.
pub type PrivateFolders { by_name: Map<Text, Permissions>, by_real_path: Map<Text, Permissions> }

pub fn PrivateFolders.new() -> PrivateFolders {
  PrivateFolders { by_name: Map(), by_real_path: Map() }
}

// `name` is "" for the base folder itself.
pub fn PrivateFolders.add_if_private(edit self, folder: io.Folder, name: Str, real_path: Str) {
  barrier = Permissions.of_folder(folder).barrier() else return
  @by_name[name] = barrier
  @by_real_path[real_path] = barrier
}

pub fn PrivateFolders.is_empty(self) -> Bool { @by_name.is_empty() }

// Whether the file at `real_path` is behind a barrier that a variant's file `name` isn't behind.
pub fn PrivateFolders.would_expose(self, real_path: Str, name: Str) -> Bool {
  ancestors_of(real_path).any(above => {
    barrier = @by_real_path.get(above) else return false
    not ancestors_of(name).any(folder => @by_name.get(folder) == barrier)
  })
}
