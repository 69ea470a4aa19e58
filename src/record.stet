// The hidden file in each variant's folder, which says what the folder was built from. It moves
// with the folder, so results are never separated from the list of inputs that produced them.
import io
import json { Json }
import system { FileTime }
import ./recipes { Input, Inputs }

pub const file_name = ".variant"

// The command's output and errors go to this file, beside the record.
pub const log_name = "variant.log"

// `run` is none until the program is about to start a command in the folder.
pub data Record { folders: List<Text>, files: List<BuiltFile>, run: Run? = none }

pub data Run { command: Text, is_finished: Bool }

// `modified` is the time that the file had when the folder was built.
pub data BuiltFile { input: Input, is_linked: Bool, modified: FileTime }

pub Record is Json { is_saved = true }

pub fn Record.inputs(self) -> Inputs {
  Inputs { folders: @folders, files: @files.map(file => copy file.input) }
}

pub fn Record.is_unfinished(self) -> Bool { @run is some(run) and not run.is_finished }

// Unless it's `durable`, the caller has to sync it.
pub fn Record.save(self, folder: io.Folder, name: Str, durable: Bool = false) {
  folder.save(name, json.encode(self), durable: durable)
}

// Durably replaces the folder's record, and keeps its permissions, by way of `draft` in `drafts`.
pub fn Record.replace_in(self, folder: io.Folder, drafts: io.Folder, draft: Str) {
  folder.stage(file_name, json.encode(self), at: draft, drafts: drafts)
  drafts.rename(draft, file_name, into: folder)
}

pub fn Record.is_saved_in(self, folder: io.Folder) -> Bool {
  folder.stat(file_name)?.kind == :file and load(folder) == self
}

// Returns none if the record is damaged.
pub fn load(folder: io.Folder) -> Record? {
  saved = folder.read(file_name)
  json.decode_saved<Record>(saved) catch _ { none }
}

// For a folder whose record was sound when it was inspected.
pub fn load_again(folder: io.Folder) -> Record {
  load(folder) else fail folder.error(file_name, :changed)
}
