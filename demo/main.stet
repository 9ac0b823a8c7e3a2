// Sends packets down simulated cables that lose more and more of them, and sets what the package
// measures beside the truth.

import lda { Layout, Packet, Report, Station, Summary }
import random

const packet_count = 200_000
const start_time = 1_800_000_000_000_000_000  // This is in nanoseconds since 1970.

data Trial { report: Report, true_lost: Int, true_average: F64? }

fn run_trial(loss_chance: F64) -> Trial {
  layout = Layout.new()
  var sender = Station.new(layout), receiver = Station.new(layout)
  var rng = random.new(1), arrivals = List<Packet>(), total_delay = 0
  for n in 0..packet_count {
    packet = Packet { id: u64(n), time: start_time + 100 * n }
    sender.record(packet)
    if rng.chance(loss_chance) { continue }

    // The delay varies by more than the gap between packets, so they arrive out of order.
    delay = 50_000 + rng.below(2000)
    arrivals.push(Packet { ..packet, time: packet.time + delay })
    total_delay += delay
  }

  arrivals.sort_by_int(packet => packet.time)
  receiver.record_all(arrivals)

  // Only this message has to go from one station to the other.
  message = sender.summary().encode()

  Trial {
    report: lda.compare(Summary.decode(message), receiver.summary()),
    true_lost: packet_count - arrivals.size,
    true_average: if arrivals.is_empty() { none } else { F64(total_delay) / F64(arrivals.size) },
  }
}

fn nanoseconds(average: F64?) -> Text {
  if average is some(value) { "{value.to_fixed(1)} ns" } else { "none" }
}

fn print_row(cells: [Text]) {
  Console.print(cells.map(cell => cell.pad_start(14)).join(""))
}

fn main() {
  print_row(["truly lost", "measured", "true delay", "measured", "support"])
  for loss_chance in [0.0, 0.0001, 0.001, 0.01, 0.1, 0.5, 1.0] {
    trial = run_trial(loss_chance)
    delay = trial.report.delay
    print_row([
      trial.true_lost.with_commas(),
      trial.report.lost().with_commas(),
      nanoseconds(trial.true_average),
      nanoseconds(delay?.average()),
      (delay?.packets else 0).with_commas(),
    ])
  }
}
