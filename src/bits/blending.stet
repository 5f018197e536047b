// Chooses between two truths by a third, which does for every logical operator.
part of bits

// The last operand is flipped if `is_flipped`.
pub data Blend { condition: Input, then: Input, otherwise: Input, is_flipped: Bool }

pub spec fn Blend.survives(self, area: Area) -> Bool {
  area.is_spread()
    and @condition.survives(area)
    and @then.survives(area)
    and @otherwise.survives(area)
}

// What a blend gives for one word of each of a band's rows.
pub spec fn Blend.result(self, truths: [Block], band: Int, word: Int) -> Block {
  opaque
  blended(
    block_at(truths, @condition.place(band, word)),
    block_at(truths, @then.place(band, word)),
    block_at(truths, @otherwise.place(band, word)),
    word_of(@is_flipped),
  )
}

// Calls visit with literal widths, so that each mix of operands gets a loop with no branches.
inline fn Blend.with_widths(self, visit: fn(Blend)) {
  match (@condition.is_wide, @then.is_wide, @otherwise.is_wide) {
    (true, true, true) => visit(@widened(true, true, true))
    (true, true, false) => visit(@widened(true, true, false))
    (true, false, true) => visit(@widened(true, false, true))
    (true, false, false) => visit(@widened(true, false, false))
    (false, true, true) => visit(@widened(false, true, true))
    (false, true, false) => visit(@widened(false, true, false))
    (false, false, true) => visit(@widened(false, false, true))
    (false, false, false) => visit(@widened(false, false, false))
  }
}

inline fn Blend.widened(self, condition: Bool, then: Bool, otherwise: Bool) -> Blend {
  Blend {
    ..self,
    condition: Input { ..@condition, is_wide: condition },
    then: Input { ..@then, is_wide: then },
    otherwise: Input { ..@otherwise, is_wide: otherwise },
  }
}

inline fn Blend.block(self, truths: [Block], band: Size, word: Size) -> Block {
  claim result == @result(truths, band, word)

  blended(
    @condition.block(truths, band, word),
    @then.block(truths, band, word),
    @otherwise.block(truths, band, word),
    word_of(@is_flipped),
  )
}

pub inline fn blended(chooser: Block, first: Block, second: Block, flip: i32) -> Block {
  claim every k in 0..block_size {
    result[k] == chooser[k] & first[k] | ~chooser[k] & (second[k] ^ flip)
  }

  var block = empty
  for k in 0..block_size {
    block[k] = chooser[k] & first[k] | ~chooser[k] & (second[k] ^ flip)
  }

  block
}

// Whether the blend has been written to every block of the area that's before this one.
pub spec fn Blend.is_done_before(
  self,
  area: Area,
  band: Int,
  word: Int,
  now: [Block],
  before: [Block],
) -> Bool {
  area.has_changed_before(band, word, now, before) and every b in 0..band + 1 {
    every w in 0..area.words {
      if b < band or w < word { block_at(now, area.place(b, w)) == @result(before, b, w) }
    }
  }
}

pub inline fn blend(edit truths: [Block], area: Area, work: Blend) {
  require Int(area.out) + room <= truths.size, Int(work.condition.at) + room <= truths.size
  require Int(work.then.at) + room <= truths.size, Int(work.otherwise.at) + room <= truths.size
  claim if work.survives(area) { work.is_done_before(area, area.bands, 0, truths, old truths) }

  work.with_widths(fixed => blend_bands(edit truths, area, fixed))
}

inline fn blend_bands(edit truths: [Block], area: Area, work: Blend) {
  claim if work.survives(area) { work.is_done_before(area, area.bands, 0, truths, old truths) }

  for band in 0..Int(area.bands) {
    start = area.out + band * area.stride
    for word in 0..8 {
      invariant word <= area.words
      invariant if work.survives(area) { work.is_done_before(area, band, word, truths, old truths) }

      if word >= area.words { break }
      prove if work.survives(area) {
        work.result(truths, band, word) == work.result(old truths, band, word)
      }

      truths[start + word] = work.block(truths, band, word)
    }
  }
}
