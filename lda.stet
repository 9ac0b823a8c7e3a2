// A lossy difference aggregator, which measures a cable's packet loss and average delay from small
// hashed tables of counts and timestamp sums.

pub module

import ./bucket
import ./coverage
import ./layout
import ./merge as merging
import ./report
import ./station
import ./summary

pub type Layout = layout.Layout
pub type LayoutError = layout.LayoutError

pub type CloseError = station.CloseError
pub type MarkerError = station.MarkerError
pub type Packet = station.Packet
pub type QueueError = station.QueueError
pub type Station = station.Station

pub type Bucket = bucket.Bucket
pub type Coverage = coverage.Coverage
pub type DecodeError = summary.DecodeError
pub type Summary = summary.Summary

pub type MergeError = merging.MergeError

pub type BankReport = report.BankReport
pub type Delay = report.Delay
pub type Mismatch = report.Mismatch
pub type RangeError = report.RangeError
pub type Report = report.Report

// Combines one end's summaries, in any order, into one that covers just what they covered.
pub fn merge(summaries: [Summary]) -> Summary fails MergeError {
  claim same as merging.merge

  merging.merge(summaries)
}

// Measures the cable from complete summaries of the same intervals at its two ends.
pub fn compare(sent: Summary, received: Summary) -> Report fails Mismatch {
  claim same as report.compare

  report.compare(sent, received)
}

// Gives the same report as `compare`, unless a usable bucket of any bank has an average delay that
// isn't from `lowest` to `highest`. That reveals a timestamp that's far off.
pub fn compare_within(sent: Summary, received: Summary, lowest: Int, highest: Int) -> Report
    fails Mismatch | RangeError {
  claim same as report.compare_within

  report.compare_within(sent, received, lowest, highest)
}
