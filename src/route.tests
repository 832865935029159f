import ./job_file
import ./sample_jobs { station_lines }

// Takes the stations between load and unload, and the inks, with commas between them.
fn laps_for(stations: Str, inks: Str) -> Int {
  ink_lines = inks.split(',').map(ink => "ink {ink}\n")
  laps(job_file.parse(station_lines(stations) + ink_lines.join("") + "size M 1"))
}

test laps_for {
  "print a, dry, cool", "a cool 1"                         => 1
  "print a, dry, cool", "a cool 3"                         => 3
  "print a, dry, cool, cool", "a cool 3"                   => 2
  "cool, dry, print a", "a cool 1"                         => 3
  "print a, dry, cool", "a cool 1, a cool 1"               => 2
  "print a, dry, print a, dry", "a cool 0, a cool 0"       => 1
  "print a, dry, print b, dry", "a cool 0, b cool 0"       => 1
  "print a, dry, print b, dry", "b cool 0, a cool 0"       => 2
  "print a, dry, cool, print b, dry", "a cool 2, b cool 0" => 2
  "print a, print b, dry", "a wet, b cool 0"               => 1
  "print a, print b, dry", "b wet, a cool 0"               => 2
  "print a, dry", "a wet, a wet, a cool 0"                 => 3
}
