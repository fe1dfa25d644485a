// Makes all 299,997 nights, and checks on each what the prover can't follow. That takes two minutes
// of a processor's time, so run it by hand after a change to the night, the camera or the geometry:
//
//     stet build slow/every_night.stet && tmp/every_night
import parallel
import ../site/src/rules/camera
import ../site/src/rules/hours
import ../site/src/rules/night { Difficulty, Night, NightNumber }
import ../site/src/rules/sphere { separation }

// These must never change, since a night's number is shared and saved.
table pinned_digest(difficulty: Difficulty) -> u64 {
  :quiet => 0x47e76a0d8c0bdb8a
  :busy  => 0xf2597bc7c20aca20
  :storm => 0x8f8baf58839bd5e5
}

data Report { digest: u64 = 0, faults: List<Text> = [] }

fn mixed(digest: u64, word: u64) -> u64 { (digest ^ (digest >> 29) ^ word) *% 0x100000001b3 }

// A night that breaks one of the checks in the rules' own code panics here.
fn inspect(night: Night) -> Report {
  var report = Report {}
  for index, shower in night.showers {
    if night.showers[..index].any(other => separation(other.source, shower.source) < 12.0) {
      report.faults.push("two sources are under 12 degrees apart")
    }

    counts = night.hourly_counts(:shower(index))
    if hours.all.any(hour => hour != shower.busiest and 2 * counts[hour] > counts[shower.busiest]) {
      report.faults.push("a busiest hour hasn't twice the meteors of every other")
    }
  }

  for meteor in night.meteors {
    streak = camera.measure(meteor)
    report.digest = mixed(mixed(report.digest, meteor.time.bits()), u64(streak.speed))
    :shower(index) = meteor.origin else continue
    report.digest = mixed(report.digest, u64(index))
    if not camera.leads_back_to(streak.track, night.showers[index].source, 3.26) {
      report.faults.push("a shower's streak doesn't lead back to its source")
    }
  }

  report
}

fn main() -> u8 {
  numbers = List.filled_by(99_999, at => NightNumber(at + 1))
  var faults = List<Text>()
  for difficulty in Difficulty.all {
    var digest: u64 = 0
    for at, report in parallel.map(numbers, number => inspect(Night(number, difficulty))) {
      digest = mixed(digest, report.digest)
      for fault in report.faults { faults.push("{difficulty.title} {numbers[at]}: {fault}") }
    }

    if digest != pinned_digest(difficulty) {
      faults.push("{difficulty.title}: the nights have changed, and their digest is {digest}")
    }
  }

  for fault in faults[..min(faults.size, 20)] { Log.line("{fault}") }
  Console.print(faults.size.with_noun("fault", "faults"))
  if faults.is_empty() { 0 } else { 1 }
}
