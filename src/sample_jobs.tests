// The text of the jobs that several test files use.

// Takes the stations between load and unload, with commas between them.
pub fn station_lines(stations: Str) -> Text {
  "load, {stations}, unload".split(',').map(station => "station {station.trim()}\n").join("")
}

pub const five_stations: Text = station_lines("print red, dry, cool")

pub fn one_lap_job(rest: Str) -> Text { "{five_stations}ink red cool 1\n{rest}" }
