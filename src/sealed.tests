import system { FakeDisk }

with Fs, Disk, FileInfo, FileControl = FakeDisk.new()

fn save_sample(folder: Home) -> Name {
  name = Name { home: folder, path: "sample", label: "a sample" }
  save(name, add => {
    add(2, bytes.encode<Text>("two"))
    add(7, bytes.encode<Text>("seven"))
  })

  name
}

fn read_all(name: Name) -> List<Text> {
  file = open(name)
  file.keys().map(key => file.read<Text>(key))
}

test "blocks read back by their keys" {
  folder = home.create("db")
  name = save_sample(folder)
  expect read_all(name) == ["two", "seven"]
  expect load<Text>(name, 7) == "seven"
  expect not open(name).has(3)
}

test "a file with another label is refused" {
  folder = home.create("db")
  expect read_all(Name { ..save_sample(folder), label: "another" }) fails Damaged { .. }
}

test "a change to any byte, or a cut at any length, is noticed" {
  folder = home.create("db")
  name = save_sample(folder)
  whole = io.read("db/sample")
  for at in 0..whole.size {
    var flipped = copy whole
    flipped[at] ^= 1
    for contents in [flipped, copy whole[..at]] {
      Fs.files["db/sample"] = contents
      expect read_all(name) fails Damaged { .. }
    }
  }
}
