// Room on a player, which is limited both in bytes and in how many titles it has.
import ./offers { Offer }

// A slot is room for one more title. A player that's over the limit has fewer than none.
pub data Space { bytes: Int = 0, slots: Int = 0 }

pub fn Space.plus(self, other: Space) -> Space {
  Space { bytes: @bytes + other.bytes, slots: @slots + other.slots }
}

pub fn Space.minus(self, other: Space) -> Space {
  Space { bytes: @bytes - other.bytes, slots: @slots - other.slots }
}

pub fn Space.at_most(self, limit: Space) -> Space {
  Space { bytes: min(@bytes, limit.bytes), slots: min(@slots, limit.slots) }
}

// A piece can be completed even on a player that's over the limit on titles.
pub fn Space.has_room_for(self, offer: Offer) -> Bool {
  offer.fetch.bytes <= @bytes and (@slots > 0 or not offer.takes_slot)
}

// ## Terms for claims

pub spec fn fits(offer: Offer, space: Space) -> Bool {
  offer.fetch.bytes <= space.bytes and (space.slots > 0 or not offer.takes_slot)
}

pub spec fn Space.is_within(self, other: Space) -> Bool {
  @bytes <= other.bytes and @slots <= other.slots
}

// Going from `start` to this has used up no more than so many bytes and slots.
pub spec fn Space.is_down_by_at_most(self, start: Space, bytes: Int, slots: Int) -> Bool {
  @bytes >= start.bytes - bytes and @slots >= start.slots - slots
}

pub spec fn least(one: Space, other: Space) -> Space {
  Space { bytes: min(one.bytes, other.bytes), slots: min(one.slots, other.slots) }
}
