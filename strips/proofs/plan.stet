// Why a plan makes the copy. Each step gives the words of its strips their final values, and leaves
// the others alone. Once all the words have those, so do the bits.

part of plan

// Returns the step that writes one of the span's strips.
spec fn Plan.step_of(self, strip: Int) -> Int {
  span = @alignment.span
  group = if strip == span.last { @count - 1 } else { min(strip - span.first, @count - 2) }
  if @alignment.offset < 0 { @count - 1 - group } else { group }
}

spec fn Plan.writes(self, strip: Int, y: Int) -> Bool {
  @alignment.span.first <= strip <= @alignment.span.last and @rows.to.has(y)
}

spec fn Plan.left_of(self, strip: Int) -> Int { max(strip + @alignment.offset, 0) }

spec fn Plan.right_of(self, strip: Int) -> Int {
  min(strip + @alignment.offset + 1, @alignment.source_last)
}

// Returns the bits of the source that lie over a word of the destination.
spec fn Plan.source_word(self, source: [u64], strip: Int, y: Int) -> u64 {
  straddle(
    stored_word(source, @source_height, @left_of(strip), @rows.source_of(y)),
    stored_word(source, @source_height, @right_of(strip), @rows.source_of(y)),
    @alignment.shift,
  )
}

// Returns what a word should be after this many steps.
spec fn Plan.word_after(
  self,
  steps: Int,
  source: [u64],
  before: [u64],
  op: WordOp,
  strip: Int,
  y: Int,
) -> u64 {
  word = stored_word(before, @height, strip, y)
  if not (@writes(strip, y) and @step_of(strip) < steps) { return word }
  combined(word, @source_word(source, strip, y), @alignment.span.mask(strip), op)
}

spec fn Plan.has_written(
  self,
  steps: Int,
  source: [u64],
  before: [u64],
  after: [u64],
  op: WordOp,
) -> Bool {
  every strip: Size, y: Size {
    if y < @height {
      stored_word(after, @height, strip, y) == @word_after(steps, source, before, op, strip, y)
    }
  }
}

// Whether a stretch has this word just if the step writes it, and lines it up with its source.
spec fn Plan.places_word(self, step: Int, stretch: Stretch, strip: Int, y: Int) -> Bool {
  at = strip * @height + y - stretch.to
  if not (@writes(strip, y) and @step_of(strip) == step) { return at < 0 or at >= stretch.size }
  0 <= at < stretch.size
    and stretch.mask == @alignment.span.mask(strip)
    and stretch.left + at == @left_of(strip) * @source_height + @rows.source_of(y)
    and stretch.right + at == @right_of(strip) * @source_height + @rows.source_of(y)
}

spec fn Plan.is_group(self, step: Int, group: Group) -> Bool {
  span = @alignment.span
  end = group.first + group.strips
  is_joined = span.first < group.first
    and end <= span.last
    and @rows.to.size() == max(@source_height, @height)
  span.first <= group.first < end <= span.last + 1
    and (group.strips == 1 or is_joined)
    and group.mask == span.mask(group.first)
    and every strip in span.first..span.last + 1 {
      (@step_of(strip) == step) == (group.first <= strip < end)
    }
}

spec fn Plan.is_stretch(self, group: Group, stretch: Stretch) -> Bool {
  stretch.left == @left_of(group.first) * @source_height + @rows.from
    and stretch.right == @right_of(group.first) * @source_height + @rows.from
    and stretch.shift == @alignment.shift
    and stretch.to == group.first * @height + @rows.to.start
    and stretch.size == group.strips * @rows.to.size()
    and stretch.mask == group.mask
}

proof fn stretch_places_word(
  plan: Plan,
  step: Size,
  group: Group,
  stretch: Stretch,
  strip: Size,
  y: Size,
) {
  require plan.is_group(step, group), plan.is_stretch(group, stretch), y < plan.height
  claim plan.places_word(step, stretch, strip, y)

  strips_are_apart(strip, group.first, plan.height)
  if group.strips > 1 {
    prove plan.source_height == plan.height and stretch.size == group.strips * plan.height
    strips_are_apart(strip, group.first + group.strips, plan.height)
  }
}

proof fn stretch_fits(
  plan: Plan,
  step: Size,
  group: Group,
  stretch: Stretch,
  source: [u64],
  words: [u64],
) {
  require plan.is_group(step, group), plan.is_stretch(group, stretch), plan.fits(source, words)
  claim stretch.size > 0 and stretch.left <= stretch.right
  claim stretch.right + stretch.size + spare_words <= source.size
  claim stretch.to + stretch.size + spare_words <= words.size

  right = plan.right_of(group.first)
  mul_monotonic(plan.left_of(group.first), right, plan.source_height)
  mul_monotonic(right + group.strips, plan.alignment.source_last + 1, plan.source_height)
  prove stretch.size
    == if group.strips == 1 { plan.rows.to.size() } else { group.strips * plan.height }
}

// Whether a step would read the same bits from `words` as from `source`.
spec fn Plan.reads_alike(self, step: Int, source: [u64], words: [u64]) -> Bool {
  every strip: Size, y: Size {
    if @writes(strip, y) and @step_of(strip) == step {
      @source_word(words, strip, y) == @source_word(source, strip, y)
    }
  }
}

proof fn step_writes_its_strips(
  plan: Plan,
  step: Size,
  stretch: Stretch,
  source: [u64],
  start: [u64],
  read: [u64],
  before: [u64],
  after: [u64],
  op: WordOp,
) {
  require step < plan.count,
    plan.is_stretch(plan.group(step), stretch),
    stretch.to + stretch.size <= before.size
  require plan.has_written(step, source, start, before, op), plan.reads_alike(step, source, read)
  require stretch.has_written(0, stretch.size, read, before, after, op)
  claim plan.has_written(step + 1, source, start, after, op)

  prove every strip: Size, y: Size {
    if y < plan.height {
      stored_word(after, plan.height, strip, y)
        == plan.word_after(step + 1, source, start, op, strip, y)
    }
  } by {
    stretch_places_word(plan, step, plan.group(step), stretch, strip, y)
  }
}

// In a copy within a grid, no word is written before it's read, by an earlier step or by this one.
proof fn step_reads_the_snapshot(
  plan: Plan,
  step: Size,
  stretch: Stretch,
  snapshot: [u64],
  words: [u64],
  op: WordOp,
) {
  require step < plan.count,
    plan.is_stretch(plan.group(step), stretch),
    plan.source_height == plan.height
  require plan.has_written(step, snapshot, snapshot, words, op)
  claim plan.reads_alike(step, snapshot, words)
  claim stretch.reads_before_writing(stretch.left, plan.is_backward())
  claim stretch.reads_before_writing(stretch.right, plan.is_backward())

  group = plan.group(step)
  prove stretch.left == plan.left_of(group.first) * plan.height + plan.rows.from
  prove stretch.right == plan.right_of(group.first) * plan.height + plan.rows.from
  prove if group.strips == 1 { stretch.size == plan.rows.to.size() }
}

proof fn source_word_has_its_bits(plan: Plan, source: [u64], x: Size, y: Size) {
  require plan.columns.to.has(x)
  claim bit_at(plan.source_word(source, x / word_bits, y), x % word_bits)
    == stored_bit(source, plan.source_height, plan.columns.source_of(x), plan.rows.source_of(y))
}

proof fn words_make_the_copy(plan: Plan, source: [u64], before: [u64], after: [u64], op: Op) {
  require plan.has_written(plan.count, source, before, after, WordOp.of(op))
  claim plan.has_copied(source, before, after, op)

  prove every x: Size, y: Size {
    if y < plan.height {
      was_set = stored_bit(before, plan.height, x, y)
      stored_bit(after, plan.height, x, y)
        == if plan.columns.to.has(x) and plan.rows.to.has(y) {
          op.apply(
            stored_bit(
              source,
              plan.source_height,
              plan.columns.source_of(x),
              plan.rows.source_of(y),
            ),
            was_set,
          )
        } else {
          was_set
        }
    }
  } by {
    strip = x / word_bits
    if plan.columns.to.has(x) { source_word_has_its_bits(plan, source, x, y) }
    combines_bits(
      stored_word(before, plan.height, strip, y),
      plan.source_word(source, strip, y),
      plan.alignment.span.mask(strip),
      op,
      x % word_bits,
    )
  }
}
