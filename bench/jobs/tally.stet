// The time that each step of a job has taken, and a checksum of its answers.
pub type Tally { times: Map<Text, Duration>, last_lap: MonotonicTime, checksum: u64 }

pub fn Tally.new() -> Tally {
  Tally { times: Map(), last_lap: Clock.monotonic(), checksum: 0 }
}

// Charges the time since the last lap to `step`.
pub fn Tally.lap(edit self, step: Str) {
  now = Clock.monotonic()
  @times.get_or_insert(step, 0s) += now - @last_lap
  @last_lap = now
}

// Leaves out the time since the last lap, which went on making up input.
pub fn Tally.skip_lap(edit self) { @last_lap = Clock.monotonic() }

pub fn Tally.record(edit self, answer: Int) { @checksum = @checksum *% 31 +% u64.wrap(answer) }

pub fn Tally.report(self) {
  var total = 0s
  for step, time in @times {
    Log.line("{time.ms()} ms: {step}")
    total += time
  }

  Log.line("{total.ms()} ms in all")
  Console.print("checksum {@checksum.hex(16)}")
}
