// A lossy difference aggregator, which measures a cable's packet loss and average delay from small
// hashed tables of counts and timestamp sums.

pub module

import ./layout

pub type Layout = layout.Layout
pub type LayoutError = layout.LayoutError
