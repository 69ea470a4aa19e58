// Finds what's in a tree. Each variant's folder describes itself, so there's no index to go stale.
import io
import ./paths { ancestors_of }
import ./record
import ./refusal { Refusal }
import ./tree { own_folder, retired }

pub data Survey {
  folders: List<Text> = [],   // the variants' folders: live ones, and then the latest retired
  branches: List<Text> = [],  // the folders above those, with each one's children before it
  strays: List<Text> = [],    // everything else, which is the user's
  last_batch: Size = 0,       // the highest number of a folder in retired/
}

pub fn Survey.of(top: io.Folder) -> Survey {
  var survey = Survey {}, has_retired = false
  for entry in top.list() {
    if entry.name == retired and entry.stat.kind is :folder {
      has_retired = true
    } else if entry.name != own_folder {
      survey.visit(top, entry.name, entry)
    }
  }

  if has_retired { survey.visit_retired(top) }
  survey
}

fn Survey.visit(edit self, top: io.Folder, path: Str, entry: io.Entry) {
  if entry.stat.kind is not :folder or not entry.name.contains("=") {
    @strays.push(path)
  } else if top.exists("{path}/{record.file_name}") {
    @folders.push(path)
  } else {
    @visit_branch(top, path)
  }
}

fn Survey.visit_branch(edit self, top: io.Folder, path: Str) {
  entries = top.list(path)
  if entries.any(entry => entry.name == own_folder) {
    @strays.push(path)  // It's another tree, whose variants belong to another plan.
    return
  }

  for entry in entries { @visit(top, "{path}/{entry.name}", entry) }
  @branches.push(path)
}

fn Survey.visit_retired(edit self, top: io.Folder) {
  var batches = List<(Size, Text)>()
  for entry in top.list(retired) {
    number = entry.name.parse_digits(10) else continue
    batch = Size.of(number) else continue
    @last_batch = max(@last_batch, batch)
    if entry.stat.kind is :folder { batches.push((batch, "{retired}/{entry.name}")) }
  }

  for (_, path) in reverse batches.sorted() { @visit_branch(top, path) }
  @branches.push(retired)
}

// Refuses if something of the user's is where one of these folders has to go.
pub fn Survey.check_room_for(self, targets: [Text]) {
  taken = Set.of(targets)
  above = Set.of(targets.flat_map(target => ancestors_of(target)))
  in_the_way = @strays.filter(
    stray => above.has(stray)
      or taken.has(stray)
      or ancestors_of(stray).any(folder => taken.has(folder))
  )
  if not in_the_way.is_empty() { fail Refusal.in_the_way(in_the_way) }
}

// Every folder that's moved or removed goes by way of retired/.
pub fn Survey.check_room_to_move(self) {
  if @strays.has(retired) { fail Refusal.in_the_way([retired]) }
}
