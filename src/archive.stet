// Works out which files a search's PATHs stand for.
import io
import system
import ./session_file

// A pipe or a device that's given as a PATH counts as a file.
pub type Kind = file | unreadable_file | unreadable_folder

// `name` is the path as the results give it.
pub data Item { name: Text, path: Path, kind: Kind, identity: Identity }

// It's the same for every path to one file, unless the path can't even be looked up.
type Identity = inode(device: Int, number: Int) | spelling(Text)

fn identity_of(stat: io.Stat) -> Identity { :inode(stat.device, stat.inode) }

pub type Archive { pub readonly items: List<Item>, seen: Set<Identity> }
  // No file is listed twice, and none is taken as listed unless it is.
  claim every index, item in @items {
    every earlier in 0..index { @items[earlier].identity != item.identity }
  }
  claim every item in @items { @seen.has(item.identity) }
  claim every identity in @seen {
    any item in @items { item.identity == identity }
  }

pub fn Archive.new() -> Archive { Archive { items: [], seen: Set() } }

// Adds what a PATH stands for, except what's been reached before. Fails if it doesn't exist.
pub fn Archive.add(edit self, name: Str, path: Path) {
  for item in items_at(name, path) {
    if @seen.has(item.identity) { continue }
    @seen.add(item.identity)
    @items.push(item)
  }
}

// A link is listed as its target if it was followed, and otherwise as itself.
pub fn Archive.has_file(self, path: Path) -> Bool {
  stats = [io.stat(path), io.stat_no_follow(path)]
  stats.any(found => found is some(stat) and @seen.has(identity_of(stat)))
}

fn items_at(name: Str, path: Path) -> List<Item> {
  found = io.stat(path) catch _ {
    return [Item { name, path, kind: :unreadable_file, identity: :spelling(name) }]
  }

  stat = found else fail io.error(path, :missing)
  identity = identity_of(stat)
  match stat.kind {
    :folder => items_below(path, "", name, path, identity)
      .sorted_by(item => system.raw_name_bytes(item.name))
    else => [Item { name, path, kind: :file, identity }]
  }
}

// `prefix` is the folder's path below the root, with a final slash, or is empty for the root
// itself. This looks up each name itself, since `io.walk` drops a whole folder if one lookup fails.
// Each failure gives the same gap, of which `add` keeps one.
fn items_below(root: Path, prefix: Str, name: Str, folder: Path, identity: Identity) -> List<Item> {
  gap = Item { name, path: folder, kind: :unreadable_folder, identity }
  entries = io.list_names(folder) catch _ { return [gap] }
  entries.flat_map(entry => {
    entry_items(root, prefix + entry, "{name.trim_suffix("/")}/{entry}") catch _ { [gap] }
  })
}

fn entry_items(root: Path, below: Str, name: Str) -> List<Item> {
  // By this path, a link can lead anywhere in the PATH's folder, but not out of it.
  path = root.inside(below) else panic("a listing gives only plain names")
  entry = io.stat_no_follow(path) else fail io.error(path, :missing)
  if entry.kind is :folder {
    return items_below(root, "{below}/", name, path, identity_of(entry))
  }

  // A link that can't be followed stands for itself. It may hide sessions, whatever its name.
  target = if entry.kind is :link {
    (io.stat(path) catch _ { none }) else entry
  } else {
    entry
  }

  if target.kind is not :link and not session_file.is_session_name(name) { return [] }

  identity = identity_of(target)
  match target.kind {
    :folder => []
    :file => [Item { name, path, kind: :file, identity }]
    // Reading a pipe that nobody writes to would stall the search for good.
    else => [Item { name, path, kind: :unreadable_file, identity }]
  }
}
