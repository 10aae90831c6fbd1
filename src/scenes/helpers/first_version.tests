// The files that the first version of the program wrote for `first_post`.
import codec
import server/scenarios
import ./files { part_count, part_name }

const consumed_events: List<Text> = [
  "CjIxODQyMTM0OTYgMSAKCjEyMjYwNTcyNzUgMTUgwonNgpvCm+oBwRwUgiXHLPVDYm9iQ2FuboJCZ6NpFBkQJwoK",
  "MzQwNTM4MTc4OSAxNSDCic2Cm8Kb6gLBoHOErULYXdjzLPUaQEIPQXBDbmV3Q2FuboJCZ6NpFBkQJwo=",
]

const settled_slots: List<Text> = [
  "CjQxMTk2MjQzMzEgMTI1IMHGZ6EC3qwQzcGgc0FwwUYQQ2JvYgoKNDEyMTU0ODI0ID0xNjMK",
]

const bobs_shard: List<Text> = [
  "CjIxODQyMTM0OTYgMSAKCjEwODM0NTU2OTAgMTUggTEToQLkN3xTgt6sEM3BoHNBcMFGEENib2LBoHOFrULYXZvC",
  "2PMs9RpAQg9BcAJDbmV3Q2FubgoKOTYxODI3MzY3ID04Ngo=",
]

fn decoded(base64: [Text]) -> List<u8> {
  codec.from_base64(base64.join("")) else panic("it isn't base64")
}

// By default, the log has no records.
pub fn write_log(name: Str, contents: [u8] = "\n2184213496 1 \n") {
  scenarios.write_file("store/{name}/{name}.0", contents)
  scenarios.write_file("store/{name}/{name}.1", "\n{"-".repeat(62)}\n")
}

// Writes a journal that has both events, but doesn't count the post's copy as done.
pub fn write_unsettled_journal() { write_log("journal", decoded(consumed_events)) }

pub fn write_first_version_store() {
  for part in 1..part_count { write_log(part_name(part)) }
  write_log("journal", decoded(consumed_events) + decoded(settled_slots))
  write_log("feeds-01", decoded(bobs_shard))
}
