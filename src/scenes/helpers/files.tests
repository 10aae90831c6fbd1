// Looks at the store's files, and does to them what a careless operator or a bad disk might.
import io
import server/scenarios
import /src/feeds { Feed, User }

pub const part_count = 18

// A part of the store, by its place among the journal, the shared lists and the home shards.
pub type Part = Int where 0 <= it < part_count

pub fn part_name(part: Part) -> Text {
  match part {
    0 => "journal"
    1 => "shared"
    else => "feeds-{(part - 1).zero_pad(2)}"
  }
}

pub fn home_shard(reader: User) -> Text { part_name(Feed.home(reader).shard() + 1) }

// The path is from the store's top. A folder has no contents.
pub data Entry { path: Text, contents: List<u8>? }

pub fn store_listing() -> List<Entry> {
  entries = scenarios.main_host().run_function(() => {
    io.walk("store", _ => true) catch e { panic("{e}") }
  })

  entries.map(entry => {
    Entry { path: entry.name, contents: scenarios.read_file_bytes("store/{entry.name}") }
  })
}

// Returns the parts of the store that have the text in one of their files.
pub fn parts_with(text: Str) -> List<Text> {
  store_listing()
    .filter(entry => entry.contents is some(held) and held.contains(text))
    .map(entry => "{entry.path.cut('/').0}")
}

// Returns the files whose paths start with `prefix`, as a backup would keep them.
pub fn back_up(prefix: Str) -> List<Entry> {
  store_listing().filter(entry => entry.path.starts_with(prefix) and entry.contents is not none)
}

pub fn put_back(prefix: Str, backup: [Entry]) {
  for file in back_up(prefix) { scenarios.remove_file("store/{file.path}") }
  for file in backup {
    scenarios.write_file("store/{file.path}", file.contents else panic("it's a folder"))
  }
}

pub type Loss = no_folder | empty_folder | empty_files

pub fn lose(part: Str, how: Loss = :no_folder) {
  scenarios.main_host().run_function(() => {
    io.remove_tree("store/{part}") catch e { panic("{e}") }
    if how is not :no_folder {
      io.make_folders("store/{part}") catch e { panic("{e}") }
    }
  })

  if how is :empty_files { overwrite(part, "") }
}

// Gives both of the part's files these contents.
pub fn overwrite(part: Str, contents: Str) {
  for ending in ["0", "1"] {
    scenarios.write_file("store/{part}/{part}.{ending}", contents)
  }
}

// Each of these is done to a part's first file.
pub type Harm = flipped(at: Int) | cut_short | overwritten | made_a_folder

pub fn harm(part: Str, how: Harm) {
  path = "store/{part}/{part}.0"
  var contents = scenarios.read_file_bytes(path) else panic("the part has no such file")
  match how {
    :flipped(at) => {
      contents[at] ^= 4
      scenarios.write_file(path, contents)
    }
    :cut_short => scenarios.write_file(path, contents[..50])
    :overwritten => scenarios.write_file(path, "damaged\n")
    :made_a_folder => {
      scenarios.remove_file(path)
      scenarios.write_file("{path}/inside", "")
      scenarios.write_file("store/{part}/{part}.1", contents)
    }
  }
}
