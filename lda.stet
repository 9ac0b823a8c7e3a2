// A lossy difference aggregator, which measures a cable's packet loss and average delay from small
// hashed tables of counts and timestamp sums.

pub module

import ./bucket
import ./layout
import ./station
import ./summary

pub type Layout = layout.Layout
pub type LayoutError = layout.LayoutError

pub type Packet = station.Packet
pub type Station = station.Station

pub type Bucket = bucket.Bucket
pub type Summary = summary.Summary
