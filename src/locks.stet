// Who holds which folder. Two writers in one would overwrite each other's playlists and expire each
// other's files, so a packager locks --out and each rendition's folder in it. A name can come to
// lead somewhere else, and two names can lead to one place, so this goes by what a folder is.
import file_details
import io
import system
import ./playlist { Name }

pub data InUse {}
pub data SharedFolder { first: Name, second: Name }

// The folder that a path leads to isn't the one that was locked.
pub type Replaced = out | folder

pub InUse is Shown {
  fn text(self) -> LogLine { "another rendition or packager is using the folder" }
}

pub SharedFolder is Shown {
  fn text(self) -> LogLine { "the folder is also rendition {@first}'s" }
}

pub Replaced is Shown {
  fn text(self) -> LogLine {
    match self {
      :out => "--out has been replaced by another folder"
      :folder => "the rendition's folder has been replaced by another"
    }
  }
}

// The folder that --out names, which holds the renditions' folders.
pub type Root { pub readonly path: Path, names: Frozen<List<Name>>, locked: Identity }

// Makes the folder, and keeps other packagers out of it until the lock is dropped.
pub fn Root.lock(path: Path, names: [Name]) -> (Root, io.Lock) {
  io.make_folders(path)
  lock = lock_at_once(path)
  (Root { path, names: Frozen.of(copy names), locked: identity_of_open(lock.file) }, lock)
}

// Fails if the path no longer leads to the locked folder. Another packager may be using the one
// that has taken its place.
fn Root.check_is_ours(self) {
  if identity_at_path(@path) != @locked { fail Replaced.out }
}

fn Root.path_of(self, name: Name) -> Path { "{@path}/{name}" }

// Gives each rendition a folder of its own, as a run starts. Locking would also find one that's
// shared, but this names the two renditions in the command line's order, whichever is the link.
pub fn Root.make_folders(self) {
  var owners = Map<Identity, Name>()
  for name in @names {
    io.make_folders(@path_of(name))
    identity = identity_at_path(@path_of(name))
    if owners.get(identity) is some(first) { fail SharedFolder { first, second: name } }
    owners[identity] = name
  }
}

// Locks the folder that the rendition's name leads to now.
fn Root.lock_folder(self, name: Name) -> Hold {
  @check_is_ours()
  path = @path_of(name)
  identity = identity_at_path(path)
  if file_details.metadata(path, follow: false)?.kind != :folder { @give_way(name, identity) }

  if identity == @locked { return :same_as_out }
  lock = lock_at_once(path)
  if identity_of_open(lock.file) != identity { fail Replaced.folder }
  :own(identity, lock)
}

// Fails if another name leads to the same folder as this link. The link may have been made since
// `make_folders` looked, and to a folder so new that its own rendition has yet to lock it.
fn Root.give_way(self, link: Name, identity: Identity) {
  for other in @names {
    // A name that can't be looked up is that rendition's own trouble.
    theirs = identity_at_path(@path_of(other)) catch io.Error(_) { continue }
    if other != link and theirs == identity { fail SharedFolder { first: other, second: link } }
  }
}

// Keeps every other rendition out of one rendition's folder, whichever packager runs that one.
pub type FolderLock { root: Root, pub readonly name: Name, hold: Hold }
  // It stays that rendition's, wherever the name comes to lead.
  claim every method { @is_same_as(old self) }

type Hold =
  | own(Identity, io.Lock)
  | same_as_out  // the name leads to --out itself, which is locked already
  | released     // `follow_name` has failed

pub fn FolderLock.new(root: Root, name: Name) -> FolderLock {
  FolderLock { root, name, hold: root.lock_folder(name) }
}

pub fn FolderLock.path(self) -> Path { @root.path_of(@name) }

// If the name has come to lead to another folder, moves the lock there and returns true. Fails if
// there's none or it's in use, and the folder then can't be opened until a later call succeeds.
pub fn FolderLock.follow_name(edit self) -> Bool {
  claim if succeeds { @is_held() }

  if @is_up_to_date() { return false }

  // Letting go first allows two renditions to swap folders.
  @hold = :released
  @hold = @root.lock_folder(@name)
  true
}

// Whether the name still leads to the folder that's locked.
fn FolderLock.is_up_to_date(self) -> Bool {
  locked = @locked_folder() else return false
  found = identity_at_path(@path()) catch io.Error { reason: :missing, .. } { return false }
  found == locked and identity_at_path(@root.path) == @root.locked
}

// Opens the locked folder, or fails if the name leads to any other. Whatever is done through the
// result stays in that folder, even if a link is made meanwhile.
pub fn FolderLock.open(self) -> io.Folder {
  claim if succeeds {
    any identity_of_open(folder) returned found {
      identical(folder, result.handle) and found == @locked_folder()
    }
  }

  locked = @locked_folder() else panic("main.stet claims that only a held folder is opened")
  @root.check_is_ours()
  folder = io.Folder.open_to_edit(@path())
  if identity_of_open(folder.handle) != locked { fail Replaced.folder }
  folder
}

fn FolderLock.locked_folder(self) -> Identity? {
  match @hold {
    :own(identity, _) => identity
    :same_as_out => @root.locked
    :released => none
  }
}

pub spec fn FolderLock.is_held(self) -> Bool { @hold is not :released }

pub spec fn FolderLock.is_same_as(self, other: FolderLock) -> Bool {
  @root == other.root and @name == other.name
}

fn lock_at_once(folder: Path) -> io.Lock {
  io.lock("{folder}/", 0s) catch io.Error { reason: :busy, .. } { fail InUse {} }
}

data Identity { device: Int, inode: Int }

// What the path leads to now, which may change at any time.
fn identity_at_path(path: Path) -> Identity {
  stat = io.stat(path) else fail io.error(path, :missing)
  Identity { device: stat.device, inode: stat.inode }
}

// What has been opened, whatever has become of its name.
fn identity_of_open(folder: system.OpenFile) -> Identity {
  details = file_details.metadata_of(folder)
  Identity { device: details.device, inode: details.inode }
}
