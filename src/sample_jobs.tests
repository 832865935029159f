// The text of the jobs that several test files use.

pub const team_shirts: [u8] = embed "../jobs/team-shirts.job"
pub const wet_on_wet: [u8] = embed "../jobs/wet-on-wet.job"

// Takes the stations between load and unload, with commas between them.
pub fn station_lines(stations: Str) -> Text {
  "load, {stations}, unload".split(',').map(station => "station {station.trim()}\n").join("")
}

pub const five_stations: Text = station_lines("print red, dry, cool")

pub fn one_lap_job(rest: Str) -> Text { "{five_stations}ink red cool 1\n{rest}" }

// A cooled shirt passes a heater in the fifth cycle, just before its second color.
pub fn two_heater_job(rest: Str) -> Text {
  press = station_lines("print white, dry, cool, dry, print red, dry")
  "{press}ink white cool 1\nink red cool 0\n{rest}"
}

pub const three_inks = "ink red wet\nink blue wet\nink black cool 0\n"

pub fn three_screen_job(rest: Str) -> Text {
  "{station_lines("print red, print blue, print black, dry")}{rest}"
}

pub fn red_job(sizes: Str) -> Text { "{station_lines("print red, dry")}ink red cool 0\n{sizes}" }

pub const three_sizes = "size S 3\nsize M 5\nsize L 2"

// A generated test has just two sizes, so that its changes often meet.
pub type ShirtSize = small | large
