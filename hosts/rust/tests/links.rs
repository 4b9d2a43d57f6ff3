//! Runs the built command with an output that's a symbolic link.

mod common;

use std::collections::BTreeMap;
use std::fs;
use std::os::unix::fs::symlink;
use std::path::{Path, PathBuf};

use common::{folder_for, Folder, BUTTONS, TOOL};

const MERGED: &str = ".btn,.btn{top:0}";

#[derive(Clone, Debug, PartialEq)]
enum Entry {
    Folder,
    File(String),
    Link(PathBuf),
}

/// All that's in a folder, at any depth, by its path from there.
type Tree = BTreeMap<PathBuf, Entry>;

fn tree<const N: usize>(entries: [(&str, Entry); N]) -> Tree {
    entries.map(|(path, entry)| (path.into(), entry)).into()
}

fn read_tree(top: &Path, folder: &Path, found: &mut Tree) {
    for item in fs::read_dir(folder).unwrap() {
        let path = item.unwrap().path();
        let entry = if path.is_symlink() {
            Entry::Link(fs::read_link(&path).unwrap())
        } else if path.is_dir() {
            read_tree(top, &path, found);
            Entry::Folder
        } else {
            Entry::File(fs::read_to_string(&path).unwrap())
        };
        found.insert(path.strip_prefix(top).unwrap().into(), entry);
    }
}

/// The folder that a test's tree is made in.
fn site(test: &str) -> PathBuf {
    folder_for(test).join("site")
}

/// Makes `before`, merges into its out/link.css, and returns the exit code and what's there then.
fn run(test: &str, before: &Tree) -> (i32, Tree) {
    let folder = Folder::new(test, BUTTONS, ".a,.b{top:0}");
    let site = site(test);
    fs::create_dir_all(site.join("out")).unwrap();
    for (path, entry) in before {
        match entry {
            Entry::Folder => fs::create_dir_all(site.join(path)).unwrap(),
            Entry::File(text) => fs::write(site.join(path), text).unwrap(),
            Entry::Link(target) => symlink(target, site.join(path)).unwrap(),
        }
    }

    let output = folder
        .command(TOOL)
        .args(["../table.txt", "../in.css", "out/link.css"])
        .current_dir(&site)
        .output()
        .unwrap();

    let mut after = Tree::new();
    read_tree(&site, &site, &mut after);
    (output.status.code().unwrap(), after)
}

#[test]
fn a_link_to_a_missing_file_is_kept_and_the_file_is_created() {
    let before = tree([
        ("out", Entry::Folder),
        ("out/link.css", Entry::Link("../public/site.css".into())),
        ("public", Entry::Folder),
    ]);
    let mut expected = before.clone();
    expected.insert("public/site.css".into(), Entry::File(MERGED.into()));
    assert_eq!(run("dangling", &before), (0, expected));
}

#[test]
fn a_link_that_leads_nowhere_is_a_failure_and_changes_nothing() {
    for target in ["../public/site.css", "link.css"] {
        let before = tree([
            ("out", Entry::Folder),
            ("out/link.css", Entry::Link(target.into())),
        ]);
        assert_eq!(run("nowhere", &before), (2, before));
    }
}

/// Returns links that lead from out/link.css to `end`. Each is in another folder than the last.
fn chain(length: usize, end: &str, start_of_target: &Path) -> Tree {
    let mut links = Tree::new();
    let mut path = "out/link.css".to_string();
    for step in 1..=length {
        let next = match step {
            _ if step == length => end.to_string(),
            _ if step % 2 == 1 => format!("public/{step}.css"),
            _ => format!("out/{step}.css"),
        };
        links.insert(path.into(), Entry::Link(start_of_target.join(&next)));
        path = next;
    }
    links
}

#[test]
fn whatever_links_lead_to_only_the_file_at_their_end_changes() {
    // Where a chain may end, and the file that's then written, if one can be.
    let ends = [
        ("public/old.css", Some("public/old.css")),
        ("public/new.css", Some("public/new.css")),
        ("shortcut/new.css", Some("public/deep/new.css")),
        ("shortcut/../new.css", Some("public/new.css")),
        ("shortcut/up.css", Some("public/new.css")),
        ("public", None),
        ("public/new.css/", None),
        ("public/old.css/new.css", None),
        ("missing/new.css", None),
        ("missing/../new.css", None),
        ("broken/new.css", None),
        ("broken/", None),
        ("out/link.css", None),
    ];

    for (end, written) in ends {
        for length in [1, 2, 3, 20] {
            for start_of_target in ["..".into(), site("chains")] {
                let mut before = tree([
                    ("broken", Entry::Link("missing".into())),
                    ("out", Entry::Folder),
                    ("public", Entry::Folder),
                    ("public/deep", Entry::Folder),
                    ("public/deep/up.css", Entry::Link("../new.css".into())),
                    ("public/old.css", Entry::File("old".into())),
                    ("shortcut", Entry::Link("public/deep".into())),
                ]);
                before.extend(chain(length, end, &start_of_target));

                let mut expected = before.clone();
                expected.extend(written.map(|path| (path.into(), Entry::File(MERGED.into()))));
                let code = if written.is_some() { 0 } else { 2 };
                let outcome = run("chains", &before);
                assert_eq!(outcome, (code, expected), "{length} links to {end}");
            }
        }
    }
}
