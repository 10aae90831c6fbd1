// The slots that an event makes stale. Most events list theirs, but an expiry's copies are a sweep.
import ./feeds { Slot }
import ./sweeps { Sweep }

pub data Stale { slots: List<Slot> = [], sweep: Sweep = Sweep.new() }

pub spec fn Stale.has(self, slot: Slot) -> Bool { @slots.has(slot) or @sweep.has(slot) }
