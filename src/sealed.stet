// Sealed files: written once, whole or not at all, and checked whenever they're read.
//
//     block … block | index | size of the index (8 bytes) | CRC of the index (4 bytes)
//
// Each block is one encoded value with a numeric key. The index has each block's checksum, and a
// label that says what the file is, so that one can't pass for another by being renamed.
import bytes { Anywhere, Bytes }
import crc
import io
import ./checksums
import ./effort { Effort }
import ./home { Home }

const trailer_size = 12

// Where a file belongs, and the label that it has to have.
pub data Name { home: read Home, path: Text, label: Text }

pub data Damaged { path: Text }

pub Damaged is Shown {
  fn text(self) -> LogLine {
    "the file {@path} is damaged, or isn't the file that its name says"
  }
}

data Entry { key: Size, offset: Size, size: Size, checksum: u32 }

// The blocks' checksums are hashes, or CRCs if an earlier release saved them.
data Index { label: Text, entries: List<Entry>, has_hashes: Bool = false }
Index is Bytes { is_saved = true }

// `fill` adds each block with its key, in rising order of keys.
pub fn save<E>(name: Name, fill: fn(fn(Size, [u8]) fails io.Error) fails E | io.Error) {
  name.home.save(name.path, write => write_all(write, name.label, fill))
}

// Like `save`, but it fails if the name is taken, even by a file that turns up meanwhile.
pub fn save_new<E>(name: Name, fill: fn(fn(Size, [u8]) fails io.Error) fails E | io.Error) {
  name.home.save_new(name.path, write => write_all(write, name.label, fill))
}

fn write_all<E>(
  write: fn([u8]) fails io.Error,
  label: Str,
  fill: fn(fn(Size, [u8]) fails io.Error) fails E | io.Error,
) {
  var index = Index { label, entries: [], has_hashes: true }, offset: Size = 0
  fill((key, block) => {
    if index.entries.last() is some(last) and last.key >= key { panic("keys have to rise") }
    index.entries.push(Entry { key, offset, size: block.size, checksum: checksums.hash(block) })
    offset += block.size
    write(block)
  })

  encoded = bytes.encode(index)
  write(encoded)
  write(u64(encoded.size).le_bytes())
  write(crc.crc32c(0, encoded).le_bytes())
}

// Reads one value. This is safe even while the file is being replaced.
pub fn load<T: Bytes<Anywhere> + Owned>(name: Name, key: Size) -> T {
  handle = name.open()
  read_index(name, handle).read_from<T>(handle, key)
}

// A file whose index has been read. It holds no descriptor, so any number of runs can be merged.
pub type File { name: Name, entries: List<Entry>, has_hashes: Bool = true }

pub fn open(take name: Name) -> File {
  handle = name.open()
  read_index(name, handle)
}

// It has no blocks, so it needn't be on disk.
pub fn empty(take name: Name) -> File { File { name, entries: [] } }

pub fn File.keys(self) -> List<Size> { @entries.map(entry => entry.key) }

pub fn File.has(self, key: Size) -> Bool { @entry(key) is not none }

pub fn File.effort_to_read(self, key: Size) -> Effort {
  if @entry(key) is some(entry) { Effort { seeks: 1, bytes_read: entry.size } } else { Effort {} }
}

pub fn File.read<T: Bytes<Anywhere> + Owned>(self, key: Size) -> T {
  @read_from<T>(@name.open(), key)
}

fn File.entry(self, key: Size) -> Entry? {
  entry = try @entries.get(@entries.partition_point(each => each.key < key))
  if entry.key == key { entry } else { none }
}

fn File.read_from<T: Bytes<Anywhere> + Owned>(self, handle: io.File, key: Size) -> T {
  entry = @entry(key) else fail @name.damaged()
  read_checked<T>(handle, entry.offset, entry.size, entry.checksum, @has_hashes)
    else fail @name.damaged()
}

fn read_index(take name: Name, handle: io.File) -> File {
  from name

  size = handle.size()
  index_end = Size.of(size - trailer_size) else fail name.damaged()
  trailer = handle.read_exact(index_end, trailer_size) else fail name.damaged()
  index_size = Size.of(trailer.load_le64(0)) else fail name.damaged()
  offset = Size.of(index_end - index_size) else fail name.damaged()
  index = read_checked<Index>(handle, offset, index_size, trailer.load_le32(8), is_hash: false)
    else fail name.damaged()
  if index.label != name.label { fail name.damaged() }
  File { name, entries: index.entries, has_hashes: index.has_hashes }
}

fn read_checked<T: Bytes<Anywhere> + Owned>(
  handle: io.File,
  offset: Size,
  size: Size,
  checksum: u32,
  is_hash: Bool,
) -> T? {
  block = try handle.read_exact(offset, size)
  found = if is_hash { checksums.hash(block) } else { crc.crc32c(0, block) }
  if found == checksum { bytes.try_decode<T>(block) } else { none }
}

fn Name.open(self) -> io.File { @home.open(@path) }

fn Name.damaged(self) -> Damaged { Damaged { path: @home.name_of(@path) } }
