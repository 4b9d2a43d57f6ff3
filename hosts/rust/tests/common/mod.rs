//! What several test files need.

// Each test file is a crate of its own, and uses just some of this.
#![allow(dead_code)]

use std::fs;
use std::path::{Path, PathBuf};
use std::process::Command;

use stet_classmerge::{merge, Merged, Rename};

/// The built command.
pub const TOOL: &str = env!("CARGO_BIN_EXE_merge-classes");

/// A table file that merges `.a` and `.b` into `.btn`.
pub const BUTTONS: &str = "a btn\nb btn";

/// A test's own folder, which is removed when this is dropped.
pub struct Folder(PathBuf);

impl Folder {
    /// Makes one that has just table.txt and in.css.
    pub fn new(test: &str, table: &str, css: impl AsRef<[u8]>) -> Folder {
        let folder = Folder(folder_for(test));
        let _ = fs::remove_dir_all(&folder.0);
        fs::create_dir_all(&folder.0).unwrap();
        fs::write(folder.path("table.txt"), table).unwrap();
        fs::write(folder.path("in.css"), css).unwrap();
        folder
    }

    pub fn path(&self, name: &str) -> PathBuf {
        self.0.join(name)
    }

    pub fn read(&self, name: &str) -> Option<String> {
        fs::read_to_string(self.path(name)).ok()
    }

    /// Prepares to run a program in this folder.
    pub fn command(&self, program: &str) -> Command {
        let mut command = Command::new(program);
        command.current_dir(&self.0);
        command
    }
}

impl Drop for Folder {
    fn drop(&mut self) {
        let _ = fs::remove_dir_all(&self.0);
    }
}

/// Where a test's `Folder` is made.
pub fn folder_for(test: &str) -> PathBuf {
    Path::new(env!("CARGO_TARGET_TMPDIR")).join(test)
}

pub fn row(old_name: &str, new_name: &str) -> Rename {
    Rename {
        old_name: old_name.into(),
        new_name: new_name.into(),
    }
}

/// Merges `.a` and `.b` into `.btn`.
pub fn merged(css: &str) -> Merged {
    merge(css, &[row("a", "btn"), row("b", "btn")]).unwrap()
}

/// A busy machine can spoil one timing, so it takes `attempts` bad ones to fail.
pub fn is_ever_fast(attempts: usize, is_fast: impl Fn() -> bool) -> bool {
    (0..attempts).any(|_| is_fast())
}
