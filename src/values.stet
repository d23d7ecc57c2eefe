// Names, days and distances. Each one's range is part of its type, so it's checked once, where it's
// read from a request or from the disk.
import bytes { Bytes }
import time

// The name of a transect or a parcel.
pub type Name = Text where is_name(it)

fn is_name(text: Str) -> Bool { 1 <= text.size <= 64 and text.bytes.all(c => c is '!'..='~') }

// A whole day in UTC, counted from 1970-01-01.
pub type Day = time.DayNumber

pub const first_day: Day = -719_528  // 0000-01-01
pub const last_day: Day = 2_932_896  // 9999-12-31

pub fn date_of(day: Day) -> time.Date { time.Date.from_day_number(day) }

pub fn today() -> Day { time.date(Clock.now()).day_number() }

// How many days before a parcel's date its warning is due.
pub type Notice = Int where 0 <= it <= 3_650

pub type Meters = Decimal(3)

// How far a point on a transect is from the baseline. It grows seaward.
pub type Distance = Meters where -100_000 <= it <= 100_000

// Where a crew found the shoreline on one day.
pub data Survey is Bytes { day: Day, position: Distance }
