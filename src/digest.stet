// Names contents by their SHA-256, so that they can be compared without being kept.
import codec
import file_details
import io
import sha256 { Sha256 }

pub type Digest = Text

pub fn of_bytes(bytes: [u8]) -> Digest { codec.hex(sha256.sha256(bytes)) }

pub spec fn collide(one: [u8], other: [u8]) -> Bool {
  one != other and sha256.sha256(one) == sha256.sha256(other)
}

pub fn of_file(file: io.File) -> Digest {
  while_reading(file, _ => {})
}

// Passes each piece of the file to `use_piece`, and returns the digest of just those bytes.
pub fn while_reading(file: io.File, use_piece: fn([u8]) fails io.Error) -> Digest {
  var hash = Sha256.new()
  file.read_with(piece => {
    hash.add(piece)
    use_piece(piece)
  })

  codec.hex(hash.digest())
}

// Remembers digests for one run, so that a file with many hard links is read only once.
pub type Cache {
  known: Map<(Int, Int, Int, Int, Int), Digest> = Map(),
  is_long_lived: Bool = false,
}

pub fn Cache.new() -> Cache { Cache {} }

// For use while simulators run. It goes by a file's time of change, which can't be put back as its
// modification time can. A new hard link moves that time too, so it's no good for building.
pub fn Cache.long_lived() -> Cache { Cache { is_long_lived: true } }

pub fn Cache.of_file(edit self, file: io.File) -> Digest {
  stat = file.stat()
  time = if @is_long_lived { file_details.metadata_of(file).changed } else { stat.modified }
  version = (stat.device, stat.inode, stat.size, time.seconds, time.subsecond_nanos)
  if @known.get(version) is some(digest) { return digest }
  digest = of_file(file)
  @known[version] = digest
  digest
}
