// When ships may use the channel.
import ./minutes { Minute }

pub const max_length = 31 * 24 * 60

// A length of time, in minutes.
pub type Length = Int where 0 <= it <= max_length

// The channel's time in one round. It holds one ship at once, and then stays empty for the `gap`.
// The last gap also ends by `until`, so the next round can begin right then.
pub data Channel { from: Minute, until: Minute, gap: Length }
  where from < until <= from + max_length

pub fn Channel.overlaps(self, other: Channel) -> Bool {
  @from < other.until and other.from < @until
}
