// Settings files as the options leave them. Many variants may share one large file, so it's hashed
// just once, and its contents aren't made again until they have to be written.
import ./digest { Digest }
import ./plan { Key }
import ./sources { Source, Sources }

pub data Edit { original: Source, values: List<(Key, Text)> }

pub fn Edit.contents(self, sources: Sources) -> List<u8> {
  sources.settings_in(@original).with_values(Map.of_pairs(@values))
}

pub type Digests = Map<Edit, Digest>

pub spec fn are_right(digests: Digests, sources: Sources) -> Bool {
  every edited, known in digests { known == digest.of_bytes(edited.contents(sources)) }
}

pub fn digests_of(wanted: Set<Edit>, sources: Sources) -> Digests {
  claim are_right(result, sources)

  var digests = Digests()
  for edited in wanted { digests[edited] = digest.of_bytes(edited.contents(sources)) }
  digests
}
