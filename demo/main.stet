// Watches a made-up web server, which reports once a minute, and prints the minutes that look odd.

import oddness { Detector, Dimension }
import random

data Reading { requests: F64, cpu: F64, latency: F64 }

// The traffic rises and falls, and the CPU follows it. Three things go wrong along the way.
fn read_server(minute: Int, edit rng: random.Rng) -> Reading {
  requests = 1000.0 + 600.0 * (F64(minute) / 12.0).sin() + 20.0 * rng.normal()
  usual = Reading {
    requests,
    cpu: requests / 20.0 + rng.normal(),
    latency: 40.0 + 3.0 * rng.normal(),
  }

  match minute {
    820 => Reading { ..usual, latency: 180.0 }

    // Each of these values is common, but never together: the CPU is busy with no traffic.
    900 => Reading { ..usual, requests: 450.0, cpu: 78.0 }
    980 => Reading { ..usual, requests: 4000.0 }
    else => usual
  }
}

fn main() {
  var detector = Detector([
    Dimension { name: "requests", scale: 400.0 },
    Dimension { name: "cpu", scale: 20.0 },
    Dimension { name: "latency", scale: 20.0 },
  ])

  var rng = random.new(1), server_rng = random.new(2)
  Console.print("minute  requests  cpu  latency  score  rank  culprits")
  for minute in 0..1000 {
    Reading { requests, cpu, latency } = read_server(minute, edit server_rng)
    verdict = detector.observe([requests, cpu, latency], () => rng.float())
    if verdict.is_flagged and verdict.rank is some(rank) {
      columns = [
        "{minute}".pad_start(6),
        requests.to_fixed(0).pad_start(8),
        cpu.to_fixed(0).pad_start(3),
        latency.to_fixed(0).pad_start(7),
        verdict.score.to_fixed(3),
        "{rank}".pad_start(4),
        verdict.culprits().join(", "),
      ]

      Console.print(columns.join("  "))
    }
  }
}
