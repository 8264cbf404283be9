import system { FakeDisk }

with Fs, Disk, FileInfo, FileControl = FakeDisk.new()

// How much this test has read from the disk so far, and how much it has written.
pub fn bytes_read() -> Int {
  Disk.read_at_yielding.calls.sum(call => if call.result is :ok(count) { count } else { 0 })
}

pub fn bytes_written() -> Int { Disk.write_at.calls.sum(call => call.args.data.size) }

// Adds a frame for each body after the first `size` bytes. Returns their offsets, and then the end.
fn write(size: Size, bodies: [List<u8>]) -> List<Size> {
  var output = Output.open("file", size), offsets: List<Size> = [size]
  for body in bodies {
    output.add(body, output.size)
    offsets.push(output.size)
  }

  output.finish()
  offsets
}

fn frame_at(edit input: Input, offset: Size) -> (List<u8>, Size) {
  input.with_frame(offset, offset, (body, size) => (copy body, size))
}

test "frames of any size read back in either order" (sizes: List<u16>, is_backward: Bool) {
  bodies = List.filled_by(sizes.size, i => List.filled(sizes[i], u8.wrap(i)))
  offsets = write(0, bodies)
  var input = Input.open("file", offsets[bodies.size])
  for step in 0..bodies.size {
    i = if is_backward { bodies.size - 1 - step } else { step }
    expect frame_at(edit input, offsets[i]) == (bodies[i], offsets[i + 1] - offsets[i])
  }
}

test "what wasn't committed is never read, and is cut off by the next writer" {
  offsets = write(0, [[1], [2, 2, 2]])
  var input = Input.open("file", offsets[1])
  expect frame_at(edit input, offsets[1]) fails Damaged { .. }
  end = write(offsets[1], [[3]])[1]
  expect io.read("file").size == end
}

test "a file that has lost its end is damaged" {
  end = write(0, [[1, 2, 3]])[1]
  Fs.files["file"].truncate(end - 1)
  var input = Input.open("file", end)
  expect frame_at(edit input, 0) fails Damaged { .. }
  expect Output.open("file", end) fails Damaged { .. }
}
