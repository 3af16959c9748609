// When ships may use the channel.
import ./minutes { Minute }

// A length of time, in minutes, of up to 31 days.
pub type Length = Int where 0 <= it <= 31 * 24 * 60

// The channel's time in one round. It holds one ship at once, and then stays empty for the `gap`.
// The last gap also ends by `until`, so the next round can begin right then.
pub data Channel { from: Minute, until: Minute, gap: Length }
