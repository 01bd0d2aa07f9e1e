part of tones

proof fn same_samples(a: Rows, b: Rows) {
  require a.size == b.size, every x: Int, y: Int { sample_at(a, x, y) == sample_at(b, x, y) }
  claim a == b

  prove every y in 0..a.size { a[y] == b[y] } by {
    prove sample_at(a, a[y].size, y) == sample_at(b, a[y].size, y)
    prove sample_at(a, b[y].size, y) == sample_at(b, b[y].size, y)
  }
}

proof fn same_channel(a: Page, b: Page, listed: [Rect], channel: Channel) {
  require agree_outside(a, b, listed)
  claim a.planes.find_where(plane => plane.channel == channel)
    == b.planes.find_where(plane => plane.channel == channel)
  claim every x: Int, y: Int {
    is_covered(listed, x, y) or channel_at(a, channel, x, y) == channel_at(b, channel, x, y)
  }
}

// The tones, which are all that the search sees, don't depend on what's in the listed areas.
pub proof fn tones_ignore_listed(a: Page, b: Page, listed: [Rect], first: Rows, second: Rows) {
  require agree_outside(a, b, listed)
  require tones_of(a, listed) == first, tones_of(b, listed) == second
  claim first == second

  // A tone comes from these four channels.
  same_channel(a, b, listed, :red)
  same_channel(a, b, listed, :green)
  same_channel(a, b, listed, :blue)
  same_channel(a, b, listed, :alpha)

  same_samples(color_tones(a, listed), color_tones(b, listed))
  if alphas_of(a, listed) is some(one) and alphas_of(b, listed) is some(other) {
    same_samples(one, other)
  }
}
