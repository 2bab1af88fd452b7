// Works out which files a search's PATHs stand for.
import io

// A stream is a pipe or a device.
pub type Kind = file | stream | unreadable_file

// `name` is the path as the results give it.
pub data Item { name: Text, path: Path, kind: Kind, identity: Identity }

// It's the same for every path to one file, unless the path can't even be looked up.
type Identity = inode(device: Int, number: Int) | spelling(Text)

fn identity_of(stat: io.Stat) -> Identity { :inode(stat.device, stat.inode) }

pub type Archive { pub readonly items: List<Item>, seen: Set<Identity> }

pub fn Archive.new() -> Archive { Archive { items: [], seen: Set() } }

// Adds what a PATH stands for, except what's been reached before. Fails if it doesn't exist.
pub fn Archive.add(edit self, name: Str, path: Path) {
  for item in items_at(name, path) {
    if @seen.has(item.identity) { continue }
    @seen.add(item.identity)
    @items.push(item)
  }
}

pub fn Archive.has_file(self, path: Path) -> Bool {
  io.stat(path) is some(stat) and @seen.has(identity_of(stat))
}

pub fn Archive.has_stream(self) -> Bool { @items.any(item => item.kind is :stream) }

fn items_at(name: Str, path: Path) -> List<Item> {
  found = io.stat(path) catch _ {
    return [Item { name, path, kind: :unreadable_file, identity: :spelling(name) }]
  }

  stat = found else fail io.error(path, :missing)
  kind = if stat.kind is :file { Kind.file } else { Kind.stream }
  [Item { name, path, kind, identity: identity_of(stat) }]
}
