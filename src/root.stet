// The folder that --out names, which holds the renditions' folders. Two writers in one of those
// would overwrite each other's playlists and expire each other's files. A name can come to lead
// somewhere else, and two names can lead to one place, so this goes by what a folder is.
import file_details
import io
import ./playlist { Name }

pub type Root { pub readonly path: Path, locked: Identity }

data Identity { device: Int, inode: Int }

pub data InUse {}
pub data SharedFolder { first: Name, second: Name }
pub data Replaced {}

pub Replaced is Shown {
  fn text(self) -> LogLine { "--out has been replaced by another folder" }
}

// Makes the folder, and keeps other packagers out of it until the lock is dropped.
pub fn Root.lock(path: Path) -> (Root, io.Lock) {
  io.make_folders(path)
  lock = lock_at_once(path)
  details = file_details.metadata_of(lock.file)
  (Root { path, locked: Identity { device: details.device, inode: details.inode } }, lock)
}

// Fails if the path no longer leads to the locked folder. Another packager may be using the one
// that has taken its place.
pub fn Root.check_is_ours(self) {
  if identify(@path) != @locked { fail Replaced {} }
}

pub fn Root.path_of(self, name: Name) -> Path { "{@path}/{name}" }

// Gives each rendition a folder of its own.
pub fn Root.make_folders(self, names: [Name]) {
  var owners = Map<Identity, Name>()
  for name in names {
    io.make_folders(@path_of(name))
    identity = identify(@path_of(name))
    if owners.get(identity) is some(first) { fail SharedFolder { first, second: name } }
    owners[identity] = name
  }
}

// Keeps other packagers out of a rendition's folder, which a link may lead to from another --out.
// Returns none if it's --out itself, which is locked already.
pub fn Root.lock_folder(self, name: Name) -> io.Lock? {
  if identify(@path_of(name)) == @locked { none } else { lock_at_once(@path_of(name)) }
}

fn lock_at_once(folder: Path) -> io.Lock {
  io.lock("{folder}/", 0s) catch io.Error { reason: :busy, .. } { fail InUse {} }
}

fn identify(path: Path) -> Identity {
  stat = io.stat(path) else fail io.error(path, :missing)
  Identity { device: stat.device, inode: stat.inode }
}
