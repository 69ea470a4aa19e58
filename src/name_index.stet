// Finds a folder by the GROUP=NAME parts of its path, without comparing every pair of paths.
import ./inspection { Origin }

// A number for one GROUP=NAME among the folders that have one origin.
pub type Part = Size

pub type NameIndex {
  parts: Map<Origin, Map<Text, Part>> = Map(),
  holders: List<List<Holder>> = [],     // for each part, the folders that have it
  held: Map<Size, List<Part>> = Map(),  // for each folder's position, its parts
}

data Holder { position: Size, summary: u64 }

pub fn NameIndex.new() -> NameIndex { NameIndex {} }

// Folders have to be added in order of position.
pub fn NameIndex.add(edit self, position: Size, origin: Origin, path: Str) {
  edit numbered = @parts.get_or_insert(origin, Map())
  var parts = List<Part>()
  for label in labels_in(path) {
    part = numbered.get_or_insert(label, @holders.size)
    if part == @holders.size { @holders.push([]) }
    parts.push(part)
  }

  holder = Holder { position, summary: summary_of(parts) }
  for part in parts { @holders[part].push(holder) }
  @held[position] = parts
}

// This only makes later searches quicker.
pub fn NameIndex.drop_taken(edit self, is_taken: [Bool]) {
  for edit holders in @holders { holders.retain(holder => not is_taken[holder.position]) }
}

// Returns the parts of this path that any folder with this origin has, rarest first.
pub fn NameIndex.parts_of(self, origin: Origin, path: Str) -> List<Part> {
  numbered = @parts.get(origin) else return []
  labels_in(path).filter_map(label => numbered.get(label)).sorted_by(part => @holders[part].size)
}

// Returns the position of the earliest free folder that has at least `needed` of these parts.
pub fn NameIndex.first_with(self, parts: [Part], needed: Int, is_taken: [Bool]) -> Size? {
  require needed >= 1

  may_lack = try Size.of(parts.size - needed)
  wanted = summary_of(parts)

  // Such a folder can't lack all of these parts, so only their holders are searched.
  firsts = parts[..may_lack + 1].filter_map(part => @holders[part].first_where(holder => {
    not is_taken[holder.position]
      and (wanted & ~holder.summary).count_ones() <= may_lack
      and @count_held(holder, parts) >= needed
  }))

  firsts.map(holder => holder.position).min()
}

fn NameIndex.count_held(self, holder: Holder, parts: [Part]) -> Int {
  own = @held.get(holder.position) else panic("every holder has been added")
  parts.count(part => own.has(part))
}

// Sets a bit for each part, to rule most folders out quickly. Parts may share a bit, but a path
// whose summary lacks a bit does lack the part.
fn summary_of(parts: [Part]) -> u64 {
  var summary: u64 = 0
  for part in parts { summary |= u64(1) << (part % 64) }
  summary
}

fn labels_in(path: Str) -> List<Str> {
  var labels = path.split('/').filter(name => name.has('=')).sorted()
  labels.dedup()
  labels
}
