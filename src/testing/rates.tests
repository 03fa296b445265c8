// What counts as having learned a rate.
import ../supply { Rates }

pub fn is_near(found: Int, real: Int, percent: Int = 1) -> Bool {
  (found - real).abs() * 100 <= real * percent
}

pub fn are_near(learned: Rates, real: Rates) -> Bool {
  is_near(learned.idle_microwatts, real.idle_microwatts)
    and is_near(learned.listening_microwatts, real.listening_microwatts)
    and is_near(learned.kb_per_hour, real.kb_per_hour)
}
