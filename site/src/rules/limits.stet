// The range of each number that can be entered. The page's fields and the types that store those
// numbers both take it from here.
import ./typed { Limits }

// This leaves room for a heavy dressing of lime.
pub const rate = Limits { least: 0, most: 6000 }
pub const field_side = Limits { least: 50, most: 5000 }
pub const width = Limits { least: 40, most: 600, places: 1 }
pub const sections = Limits { least: 1, most: 16 }
pub const hopper = Limits { least: 50, most: 50_000 }
pub const rate_change = Limits { least: 1, most: 6000 }
pub const speed = Limits { least: 1, most: 40 }
pub const look_ahead = Limits { least: 0, most: 15 }
pub const bearing = Limits { least: 0, most: 179 }
pub const tolerance = Limits { least: 1, most: 50 }
pub const reading = Limits { least: 0, most: 1_000_000, places: 1 }
pub const bag = Limits { least: 1, most: 50_000 }
pub const reserve = Limits { least: 0, most: 100 }
pub const price = Limits { least: 0, most: 100_000_000, places: 2 }
