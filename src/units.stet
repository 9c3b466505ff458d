// Water is counted in whole litres and time in whole minutes, so that every sum is exact. People
// read and write metres and cubic metres a second, which are converted here.

pub type Litres = Int where 0 <= it

// Litres a minute, which is also the water that passes in one step of the model. The limit is a
// million cubic metres a second, which is several Amazons.
pub type Flow = Int where 0 <= it <= 60_000_000_000

// Minutes since the start of 1970, in UTC.
pub type Minute = Int

pub type Thousandths = Decimal(3)
pub type Millionths = Decimal(6)

// A water level, from below the Dead Sea to above any lake.
pub type Metres = Thousandths where -1000 <= it <= 10_000
pub type Cumecs = Thousandths where 0 <= it <= 1_000_000

// Millions of cubic metres, which are shown as hm³.
pub type CubicHectometres = Millionths where 0 <= it <= 10_000_000

pub fn flow_of(rate: Cumecs) -> Flow { rate.units * 60 }

// Rounds to the nearest.
pub fn cumecs_of(flow: Flow) -> Cumecs { Thousandths.units((flow + 30) / 60) }

pub fn litres_of(volume: CubicHectometres) -> Litres { volume.units * 1000 }

// Returns the minute in which `moment` falls.
pub fn minute_of(moment: Moment) -> Minute { moment.ms().floor_div(60_000) }

pub fn start_of(minute: Minute) -> Moment { Moment.from_ms(minute * 60_000) }
