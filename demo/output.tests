// Standard output on a device that can fill up, or refuse some lines.
import system { Stdout }

// `room` is how many more bytes it can take, or none if there's no end to them. A write that
// begins with `refused_prefix` fails whole.
pub shared type FakeOutput {
  pub room: Size? = none,
  pub refused_prefix: Text? = none,
  written: List<u8> = [],
  has_lost_some: Bool = false,
}

pub fn FakeOutput.new() -> FakeOutput { FakeOutput {} }

// The lines that were written whole.
pub fn FakeOutput.lines(self) -> List<Text> {
  var lines = @written.utf8_lossy().split('\n').map(line => "{line}")
  _ = lines.pop()
  lines
}

// Keeps as much of `data` as fits, and returns whether that was all of it.
fn FakeOutput.add(edit self, data: [u8]) -> Bool {
  if @refused_prefix is some(prefix) and data.starts_with(prefix) { return false }
  fits = data.first_items(@room else data.size)
  @written.extend(fits)
  @room = @room.map(room => room - fits.size)
  fits.size == data.size
}

pub FakeOutput is Console {
  fn print(edit self, text: Str) { @write("{text}\n") }
  fn line(edit self, line: LogLine) { @write("{line}\n") }
}

pub FakeOutput is Stdout {
  fn write(edit self, data: [u8]) {
    if not @add(data) { @has_lost_some = true }
  }

  fn flush(edit self) -> Stdout.flush {
    if @has_lost_some { :failed(:full) } else { :done }
  }

  fn write_unbuffered(edit self, data: [u8], _more_ms: Int) -> Stdout.write_unbuffered {
    if @add(data) { :done } else { :failed(:full) }
  }
}
