// The rules' units, as the player reads them.
import ./rules/arc { ticks_per_second }
import ./rules/evidence { slowest_in_reach }
import ./rules/flight { Flight }
import ./rules/site { Site }

// A time is rounded up, so that a load that was late never reads as if it were on time.
pub fn seconds(ticks: Int) -> Text { "{tenths((ticks * 10).ceil_div(ticks_per_second))} s" }

pub fn exact_seconds(ticks: Int) -> Text { "{(F64(ticks) / F64(ticks_per_second)).to_fixed(2)} s" }

// A record can turn on one tick, so only a job's times are rounded.
pub fn load_time(site: Site, ticks: Int) -> Text {
  if site is :job(_) { seconds(ticks) } else { exact_seconds(ticks) }
}

pub fn mortar_time(site: Site) -> Text? {
  if site is :job(job) { "{job.mortar_seconds} s" } else { exact_seconds(try site.mortar_tick()) }
}

pub fn least_speed(flight: Flight) -> Text {
  speed = slowest_in_reach(flight) else panic("the brick never came within reach")
  "{tenths(speed)} m/s"
}

pub fn tenths(count: Int) -> Text { "{count / 10}.{count % 10}" }

expect seconds(2000) == "40.0 s" and seconds(2001) == "40.1 s"
