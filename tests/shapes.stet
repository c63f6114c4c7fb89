// Sample data for the tests, test/large.stet and the benchmark. It isn't in helpers.tests, since a
// program can't import that.

import collage { Length }

// The width and height of six common kinds of photo. Tests pick from these by seed, so their order
// matters.
pub const photo_shapes: List<(Length, Length)> = [(3, 2), (2, 3), (4, 3), (3, 4), (1, 1), (16, 9)]
