import system { FakeDisk }

with Fs, Disk, FileInfo, FileControl = FakeDisk.new()

fn file_with(contents: Str) -> io.File {
  io.save("blocks", contents)
  io.open_to_write("blocks")
}

type Piece = List<u8> where it.size >= 1

test "a tail is kept or cut off exactly, whatever the size and order of its pieces" (
  pieces: List<Piece>,
  is_reversed: Bool,
  is_kept: Bool,
) {
  file = file_with("saved")
  var tail = Tail(file, 5)
  for turn in 0..pieces.size {
    i = if is_reversed { pieces.size - 1 - turn } else { turn }
    at = 5 + pieces[..i].sum(piece => piece.size)
    tail.make_room(file, at + pieces[i].size)
    file.write_at(at, pieces[i])
  }

  var expected = copy "saved".bytes
  if is_kept {
    for piece in pieces { expected.extend(piece) }
    tail.keep(file, expected.size)
  } else {
    tail.discard(file)
  }

  expect io.read("blocks") == expected
}

test "a copy of a file with another append's mark in the same place is still noticed" {
  file = file_with("saved")
  var tail = Tail(file, 5)
  file.resize(5)
  _ = Tail(file, 5)
  copied = io.read("blocks")

  expect tail.make_room(file, 99) fails io.Error { reason: :changed, .. }
  expect tail.keep(file, 5) fails io.Error { reason: :changed, .. }
  tail.discard(file)
  expect io.read("blocks") == copied
}

test "a mark that's damaged, or that would cut into the bytes in use, cuts off nothing" {
  _ = Tail(file_with("saved"), 5)
  marked = io.read("blocks")
  expect size_without_tail(io.open("blocks"), marked.size, each(0, 5)) == 5
  for used in 6..=marked.size {
    expect size_without_tail(io.open("blocks"), marked.size, used) == marked.size
  }

  for at in 5..marked.size {
    var flipped = copy marked
    flipped[at] ^= 1
    io.save("blocks", flipped)
    expect size_without_tail(io.open("blocks"), marked.size, 0) == marked.size
  }
}
