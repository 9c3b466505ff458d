// Water is counted in whole litres and time in whole minutes, so that every sum is exact. People
// read and write metres and cubic metres a second, which are converted here.

pub type Litres = Int where 0 <= it

// Litres a minute, which is also the water that passes in one step of the model. The limit is a
// million cubic metres a second, which is several Amazons.
pub type Flow = Int where 0 <= it <= 60_000_000_000

// Minutes since the start of 1970, in UTC.
pub type Minute = Int
