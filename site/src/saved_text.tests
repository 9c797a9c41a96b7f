// Shares as a browser holds them. They're written out here, and not by the page's own encoder, so
// that a change of format fails the tests.

pub fn saved_share(word: Str, first: Int, last: Int) -> Text {
  `{"word":"` + word + `","stretch":{"first":` + "{first}" + `,"last":` + "{last}" + `}}`
}

// These are on day 1's dial.
pub const saved_fig = saved_share("FIG", 13, 16)
pub const saved_hat = saved_share("HAT", 7, 9)
pub const saved_ring = saved_share("RING", 11, 16)
pub const saved_sing = saved_share("SING", 12, 16)
pub const saved_water = saved_share("WATER", 6, 11)
