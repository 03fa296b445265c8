// Forecasts of a recorder's battery and storage.
import json { Json }

pub type Level = Int where 0 <= it <= 1_000_000_000
pub data Levels is Json { battery_mwh: Level, storage_mb: Level }
pub data Reading { at: Moment, levels: Levels }

// At this rate, the highest Level lasts one hour.
pub const max_rate = 1_000_000_000_000
pub type Rate = Int where 1 <= it <= max_rate

// A recorder always draws its idle power, and listening comes on top of that.
pub data Rates is Json { idle_microwatts: Rate, listening_microwatts: Rate, kb_per_hour: Rate }

// What a recorder last reported, how fast it uses that, and how much has to be left for the boat.
pub data Supply { levels: Levels, rates: Rates, reserve: Levels }

// The meaning of "keeps its reserve" in every claim. The hours count from the last report.
pub spec fn keeps_reserve(supply: Supply, moored_hours: Int, listening_hours: Int) -> Bool {
  Supply { levels, rates, reserve } = supply
  microwatt_hours =
    rates.idle_microwatts * moored_hours + rates.listening_microwatts * listening_hours
  microwatt_hours <= (levels.battery_mwh - reserve.battery_mwh) * 1000
    and rates.kb_per_hour * listening_hours <= (levels.storage_mb - reserve.storage_mb) * 1000
}

// What will be left, rounded down. It's negative by the shortfall if the recorder would run out.
pub data Forecast is Json { battery_mwh: Int, storage_mb: Int, keeps_reserve: Bool }

pub fn Supply.forecast(self, moored_hours: Size, listening_hours: Size) -> Forecast {
  claim result.keeps_reserve == keeps_reserve(self, moored_hours, listening_hours)

  microwatt_hours =
    @rates.idle_microwatts * moored_hours + @rates.listening_microwatts * listening_hours
  battery_mwh = @levels.battery_mwh - microwatt_hours.ceil_div(1000)
  storage_mb = @levels.storage_mb - (@rates.kb_per_hour * listening_hours).ceil_div(1000)
  Forecast {
    battery_mwh,
    storage_mb,
    keeps_reserve: battery_mwh >= @reserve.battery_mwh and storage_mb >= @reserve.storage_mb,
  }
}

// The most hours of listening that keep the reserve. That's 0 if even silence doesn't.
pub fn Supply.affordable_hours(self, moored_hours: Size) -> Size {
  claim every hours in 1..=result { keeps_reserve(self, moored_hours, hours) }
  claim not keeps_reserve(self, moored_hours, result + 1)

  spare_microwatt_hours =
    (@levels.battery_mwh - @reserve.battery_mwh) * 1000 - @rates.idle_microwatts * moored_hours
  spare_kb = (@levels.storage_mb - @reserve.storage_mb) * 1000
  if spare_microwatt_hours < 0 or spare_kb < 0 { return 0 }

  min(spare_microwatt_hours / @rates.listening_microwatts, spare_kb / @rates.kb_per_hour)
}
