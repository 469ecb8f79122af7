// The folder that --out names, which holds the renditions' folders. Two writers in one of those
// would overwrite each other's playlists and expire each other's files. A name can come to lead
// somewhere else, and two names can lead to one place, so this goes by what a folder is.
import file_details
import io
import system
import ./playlist { Name }

pub type Root { pub readonly path: Path, names: Frozen<List<Name>>, locked: Identity }

data Identity { device: Int, inode: Int }

pub data InUse {}
pub data SharedFolder { first: Name, second: Name }
pub type Replaced = out | folder

pub InUse is Shown {
  fn text(self) -> LogLine { "another rendition or packager is using the folder" }
}

pub SharedFolder is Shown {
  fn text(self) -> LogLine { "the folder is also rendition {@first}'s" }
}

pub Replaced is Shown {
  fn text(self) -> LogLine {
    match self {
      :out => "--out has been replaced by another folder"
      :folder => "the rendition's folder has been replaced by another"
    }
  }
}

// Makes the folder, and keeps other packagers out of it until the lock is dropped.
pub fn Root.lock(path: Path, names: [Name]) -> (Root, io.Lock) {
  io.make_folders(path)
  lock = lock_at_once(path)
  (Root { path, names: Frozen.of(copy names), locked: identity_of(lock.file) }, lock)
}

// Fails if the path no longer leads to the locked folder. Another packager may be using the one
// that has taken its place.
fn Root.check_is_ours(self) {
  if identify(@path) != @locked { fail Replaced.out }
}

pub fn Root.path_of(self, name: Name) -> Path { "{@path}/{name}" }

// Gives each rendition a folder of its own.
pub fn Root.make_folders(self) {
  var owners = Map<Identity, Name>()
  for name in @names {
    io.make_folders(@path_of(name))
    identity = identify(@path_of(name))
    if owners.get(identity) is some(first) { fail SharedFolder { first, second: name } }
    owners[identity] = name
  }
}

// Keeps every other rendition out of a folder until it's dropped, whichever packager runs that one.
pub type FolderLock {
  identity: Identity,
  lock: io.Lock?,  // none if the folder is --out itself, which is locked already
}

// Locks the folder that the rendition's name leads to now.
pub fn Root.lock_folder(self, name: Name) -> FolderLock {
  @check_is_ours()
  path = @path_of(name)
  identity = identify(path)

  // A link gives way, even if the folder is so new that its rendition has yet to lock it.
  if file_details.metadata(path, follow: false)?.kind != :folder {
    for other in @names {
      // A name that can't be looked up is that rendition's own trouble.
      theirs = identify(@path_of(other)) catch io.Error(_) { continue }
      if other != name and theirs == identity { fail SharedFolder { first: other, second: name } }
    }
  }

  if identity == @locked { return FolderLock { identity, lock: none } }
  lock = lock_at_once(path)
  if identity_of(lock.file) != identity { fail Replaced.folder }
  FolderLock { identity, lock }
}

// Whether the rendition's name still leads to the folder that was locked for it.
pub fn Root.leads_to(self, name: Name, lock: FolderLock) -> Bool {
  found = identify(@path_of(name)) catch io.Error { reason: :missing, .. } { return false }
  found == lock.identity and identify(@path) == @locked
}

// Opens the locked folder, or fails if the name leads to any other. Whatever is done through the
// result stays in that folder, even if a link is made meanwhile.
pub fn Root.open_folder(self, name: Name, lock: FolderLock) -> io.Folder {
  claim if succeeds {
    any identity_of(folder) returned found {
      identical(folder, result.handle) and found == lock.identity
    }
  }

  @check_is_ours()
  folder = io.Folder.open_to_edit(@path_of(name))
  if identity_of(folder.handle) != lock.identity { fail Replaced.folder }
  folder
}

fn lock_at_once(folder: Path) -> io.Lock {
  io.lock("{folder}/", 0s) catch io.Error { reason: :busy, .. } { fail InUse {} }
}

fn identify(path: Path) -> Identity {
  stat = io.stat(path) else fail io.error(path, :missing)
  Identity { device: stat.device, inode: stat.inode }
}

fn identity_of(folder: system.OpenFile) -> Identity {
  details = file_details.metadata_of(folder)
  Identity { device: details.device, inode: details.inode }
}
