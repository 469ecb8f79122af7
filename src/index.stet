// index.m3u8, the multivariant playlist, which is saved beside the renditions' folders.
import io
import ./folder { Abandoned }
import ./playlist { Rendition }

pub fn save(out: Path, renditions: [Rendition]) {
  claim never uses files except [io.save]

  io.save(path_in(out), playlist.index(renditions))
}

// Fails if saving it is bound to be refused.
pub fn check_can_save(out: Path) {
  claim never uses files except [io.save_with]

  io.save_with(path_in(out), _ => fail Abandoned {}) catch Abandoned(_) {}
}

fn path_in(out: Path) -> Path { "{out}/index.m3u8" }
