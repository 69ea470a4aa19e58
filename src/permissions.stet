// Keeps whoever is shut out of a folder of the base from reading its files in the tree.
import file_details
import io
import unix { FileInfo }
import ./tree { ancestors_of }

const read_and_enter = 0o055  // for the group and for others

// What decides who gets into a private folder. Equal barriers shut out the same people.
data Barrier { rights: Int, group: Int, acl: List<u8>? }

// The folders of the base that not everyone may read and enter.
pub type PrivateFolders { by_name: Map<Text, Barrier>, by_real_path: Map<Text, Barrier> }

pub fn PrivateFolders.new() -> PrivateFolders {
  PrivateFolders { by_name: Map(), by_real_path: Map() }
}

// `name` is "" for the base folder itself.
pub fn PrivateFolders.add_if_private(edit self, folder: io.Folder, name: Str, real_path: Str) {
  found = file_details.metadata_of(folder)
  barrier = Barrier { rights: found.mode & read_and_enter, group: found.group, acl: acl_of(folder) }
  if barrier.rights == read_and_enter and barrier.acl is none { return }
  @by_name[name] = barrier
  @by_real_path[real_path] = barrier
}

pub fn PrivateFolders.is_empty(self) -> Bool { @by_name.is_empty() }

// Whether the file at `real_path` is behind a barrier that a variant's file `name` isn't behind.
pub fn PrivateFolders.would_expose(self, real_path: Str, name: Str) -> Bool {
  ancestors_of(real_path).any(above => {
    barrier = @by_real_path.get(above) else return false
    not ancestors_of(name).any(folder => @by_name.get(folder) == barrier)
  })
}

// Gives a new folder the mode, the group and the ACL of `from`, and its owner every right.
pub fn copy_to_folder(from: io.Folder, to: io.Folder) {
  owner = file_details.metadata_of(to).user  // As root, `copy_permissions` gives the folder away.
  var mode = file_details.metadata_of(from).mode | 0o700
  if not file_details.copy_permissions(from, to) {
    // It's left with another group, so nobody else gets more than everyone had.
    everyones = if acl_of(from) is none { mode & (mode >> 3) & 0o7 } else { 0 }
    mode = (mode & 0o7700) | (everyones << 3) | everyones
  }

  file_details.set_metadata(to, mode: mode, user: owner)
}

fn acl_of(folder: io.Folder) -> List<u8>? {
  match FileInfo.get_attribute(folder.handle, "system.posix_acl_access") {
    :ok(acl) => acl
    :failed(:missing | :unsupported) => none
    :failed(reason) => fail folder.error("", reason)
  }
}
