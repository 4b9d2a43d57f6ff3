//! Runs the built command on real files.

use std::fs;
use std::path::Path;
use std::process::Command;

struct Outcome {
    code: i32,
    stdout: String,
    stderr: String,
    written: Option<String>,
}

/// Runs the command in a folder of its own, which is named for the test.
fn run(test: &str, table: &str, css: impl AsRef<[u8]>) -> Outcome {
    let folder = Path::new(env!("CARGO_TARGET_TMPDIR")).join(test);
    fs::create_dir_all(&folder).unwrap();
    fs::write(folder.join("table.txt"), table).unwrap();
    fs::write(folder.join("in.css"), css).unwrap();
    let output = Command::new(env!("CARGO_BIN_EXE_merge-classes"))
        .args(["table.txt", "in.css", "out.css"])
        .current_dir(&folder)
        .output()
        .unwrap();

    let written = fs::read_to_string(folder.join("out.css")).ok();
    fs::remove_dir_all(&folder).unwrap();
    Outcome {
        code: output.status.code().unwrap(),
        stdout: String::from_utf8(output.stdout).unwrap(),
        stderr: String::from_utf8(output.stderr).unwrap(),
        written,
    }
}

#[test]
fn a_clean_merge_is_silent() {
    let outcome = run("clean", "\u{feff}a btn\r\n\nb  btn\n", ".a, .b {}\r\n");
    assert_eq!(outcome.written.unwrap(), ".btn, .btn {}\r\n");
    assert_eq!((outcome.code, outcome.stdout.as_str()), (0, ""));
}

#[test]
fn an_unparsed_rule_is_copied_and_located() {
    let outcome = run("unparsed", "a btn", ".a {}\n  .a..b {}");
    assert_eq!(outcome.written.unwrap(), ".btn {}\n  .a..b {}");
    assert_eq!(
        outcome.stdout,
        "in.css:2:3: copied untouched: invalid selector\n"
    );
    assert_eq!(outcome.code, 1);
}

#[test]
fn a_selector_on_the_class_attribute_is_copied_and_located() {
    let css = r#"[class~="a"], .b { color: red }"#;
    let outcome = run("attribute", "a btn\nb btn", css);
    assert_eq!(
        outcome.written.unwrap(),
        r#"[class~="a"], .btn { color: red }"#
    );
    assert_eq!(
        outcome.stdout,
        "in.css:1:1: renaming a to btn changes what this attribute selector matches\n"
    );
    assert_eq!(outcome.code, 1);
}

#[test]
fn an_exclusion_is_located() {
    let outcome = run("exclusion", "a btn\nb btn", ".a:not(.b){color:red}");
    assert_eq!(outcome.written.unwrap(), ".btn:not(.btn){color:red}");
    assert_eq!(
        outcome.stdout,
        "in.css:1:9: excluding b now shuts out its whole family\n"
    );
    assert_eq!(outcome.code, 1);
}

#[test]
fn a_bad_table_writes_nothing() {
    for (table, message) in [
        ("a b\nc", "table.txt: line 2 needs exactly two names\n"),
        (
            ".a b",
            "row 1 of the renaming table: write a class name without its dot\n",
        ),
    ] {
        let outcome = run("bad-table", table, ".a {}");
        assert_eq!(outcome.stderr, message);
        assert_eq!((outcome.code, outcome.written), (2, None));
    }
}

#[test]
fn a_file_that_is_not_utf8_is_refused() {
    let outcome = run("latin-1", "a b", b".a { content: '\xe9' }");
    assert!(outcome.stderr.starts_with("in.css: "));
    assert_eq!((outcome.code, outcome.written), (2, None));
}

#[test]
fn the_example_has_three_conflicts() {
    let table = include_str!("../../../examples/renames.txt");
    let outcome = run(
        "example",
        table,
        include_str!("../../../examples/buttons.css"),
    );
    let expected = r"conflict over color for .btn
  in.css:4:12: .btn-old { color: black !important } wins
  in.css:2:11: .button { color: white } loses by importance
conflict over background-color for &:hover in .btn
  in.css:9:13: &:hover { background: url(glow.cta.png) } wins
  in.css:5:18: .btn-old:hover { background-color: silver } loses by order
conflict over width for .btn in @media (max-width: 600px)
  in.css:14:17: .ui\:button { width: auto } wins
  in.css:13:27: .form-submit { width: 100% } loses by order
in.css:17:1: copied untouched: invalid selector
";
    assert_eq!((outcome.code, outcome.stdout.as_str()), (1, expected));
}
