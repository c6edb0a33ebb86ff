import system { FakeDisk }

with Fs, Disk, FileInfo, FileControl = FakeDisk.new()

fn save_sample() -> Name {
  name = Name { path: "sample", label: "a sample" }
  save(name, add => {
    add(2, bytes.encode<Text>("two"))
    add(7, bytes.encode<Text>("seven"))
  })

  name
}

fn read_all(name: Name) -> List<Text> {
  file = open(name)
  file.keys().map(key => file.read<Text>(key))
}

test "blocks read back by their keys" {
  name = save_sample()
  expect read_all(name) == ["two", "seven"]
  expect load<Text>(name, 7) == "seven"
  expect not open(name).has(3)
}

test "a file with another label is refused" {
  expect read_all(Name { ..save_sample(), label: "another" }) fails Damaged { .. }
}

test "a change to any byte, or a cut at any length, is noticed" {
  name = save_sample()
  whole = io.read(name.path)
  for at in 0..whole.size {
    var flipped = copy whole
    flipped[at] ^= 1
    for contents in [flipped, copy whole[..at]] {
      Fs.files["sample"] = contents
      expect read_all(name) fails Damaged { .. }
    }
  }
}
