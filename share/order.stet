// What a farmer enters to order feed for a cage.
import json { Json }
import time { Date }

pub type CageName = Text
  where not it.is_blank() and it.char_count() <= 40, "Name the cage, in up to 40 characters."

pub type Beach = Text where it.char_count() <= 40, "Keep the beach's name to 40 characters."

pub type SomeFish = Int
  where 1 <= it <= 1_000_000, "Enter a whole number of fish, from 1 to 1,000,000."

// `beach` is where the boat lands the sacks, and may be empty.
pub data Order { name: CageName, beach: Beach, stocked_on: Date, fish: SomeFish }

// The farmer sets all of it.
pub Order is Json
