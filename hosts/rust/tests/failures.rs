//! Runs the built command where it can't finish writing.

mod common;

use common::{Folder, BUTTONS, TOOL};

/// The exit code, if there is one, and what's then in the stylesheet.
type Outcome = (Option<i32>, String);

fn stylesheet(rules: usize) -> String {
    ".a{top:1}\n".repeat(rules) + ".b{top:2}"
}

/// Runs a shell script, in which `merge` rewrites in.css in place.
fn run(test: &str, css: &str, script: &str) -> Outcome {
    let folder = Folder::new(test, BUTTONS, css);
    let script = format!(r#"merge() {{ exec "$0" table.txt in.css in.css; }}; {script}"#);
    // A shell can't restore a signal that its caller ignores.
    let output = folder
        .command("env")
        .args(["--default-signal=XFSZ", "sh"])
        .args(["-c", &script, TOOL])
        .output()
        .unwrap();

    (output.status.code(), folder.read("in.css").unwrap())
}

#[test]
fn a_failed_write_keeps_the_stylesheet() {
    let css = stylesheet(500);
    let outcome = run("no-room", &css, "trap '' XFSZ; ulimit -f 1; merge");
    assert!(outcome == (Some(2), css));
}

#[test]
fn a_report_that_cannot_be_printed_is_a_failure() {
    let css = stylesheet(1);
    let outcome = run("no-report", &css, "merge >/dev/full");
    assert_eq!(outcome, (Some(2), css));
}

#[test]
fn wherever_writing_stops_the_stylesheet_is_all_old_or_all_new() {
    let css = stylesheet(200);
    let merged = css.replace(".b", ".btn").replace(".a", ".btn");

    // The limit is in blocks of 512 bytes. Passing it kills the command, unless that's turned off.
    for (trap, failure) in [("ulimit -c 0;", None), ("trap '' XFSZ;", Some(2))] {
        for blocks in 0..=5 {
            let expected = if blocks * 512 < merged.len() {
                (failure, css.clone())
            } else {
                (Some(1), merged.clone())
            };
            for output in ["", "2>/dev/full"] {
                let script = format!("{trap} ulimit -f {blocks}; merge {output}");
                assert!(run("cut-off", &css, &script) == expected, "{script}");
            }
        }
    }
}

#[test]
fn saving_keeps_links_and_permissions_and_leaves_no_draft() {
    let script = "mv in.css real.css; ln -s real.css in.css; chmod 700 real.css
        (trap '' XFSZ; ulimit -f 0; merge); (merge)
        test -L in.css && test -x real.css && test $(ls | wc -l) = 3";
    let outcome = run("link", ".a{}", script);
    assert_eq!(outcome, (Some(0), ".btn{}".to_string()));
}
