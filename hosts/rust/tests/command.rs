//! Runs the built command on real files.

mod common;

use common::{Folder, BUTTONS, TOOL};

struct Outcome {
    code: i32,
    stdout: String,
    stderr: String,
    written: Option<String>,
}

/// Runs the command in a folder of its own, which is named for the test.
fn run(test: &str, table: &str, css: impl AsRef<[u8]>) -> Outcome {
    let folder = Folder::new(test, table, css);
    let paths = ["table.txt", "in.css", "out.css"];
    let output = folder.command(TOOL).args(paths).output().unwrap();
    Outcome {
        code: output.status.code().unwrap(),
        stdout: String::from_utf8(output.stdout).unwrap(),
        stderr: String::from_utf8(output.stderr).unwrap(),
        written: folder.read("out.css"),
    }
}

#[test]
fn a_clean_merge_is_silent() {
    let outcome = run("clean", "\u{feff}a btn\r\n\nb  btn\n", ".a, .b {}\r\n");
    assert_eq!(outcome.written.unwrap(), ".btn, .btn {}\r\n");
    assert_eq!((outcome.code, outcome.stdout.as_str()), (0, ""));
}

#[test]
fn one_value_spelled_two_ways_is_copied_silently() {
    let css = ".a{margin:0;opacity:.9;color:#333}.b{margin:0px;opacity:0.90;color:#333333}";
    let outcome = run("spellings", BUTTONS, css);
    assert_eq!(
        outcome.written.unwrap(),
        ".btn{margin:0;opacity:.9;color:#333}.btn{margin:0px;opacity:0.90;color:#333333}"
    );
    assert_eq!((outcome.code, outcome.stdout.as_str()), (0, ""));
}

#[test]
fn an_unparsed_rule_is_copied_and_located() {
    let outcome = run("unparsed", "a btn", ".a {}\n  .a..b {}");
    assert_eq!(outcome.written.unwrap(), ".btn {}\n  .a..b {}");
    assert_eq!(
        outcome.stdout,
        "in.css:2:3: copied untouched: invalid selector\n"
    );
    assert_eq!(outcome.code, 1);
}

#[test]
fn a_selector_on_the_class_attribute_is_copied_and_located() {
    let css = r#"[class~="a"], .b { color: red }"#;
    let outcome = run("attribute", BUTTONS, css);
    assert_eq!(
        outcome.written.unwrap(),
        r#"[class~="a"], .btn { color: red }"#
    );
    let expected = "in.css:1:1: renaming a to btn changes what this attribute selector matches
in.css:1:20: .b { color: red } is gained by a
";
    assert_eq!(outcome.stdout, expected);
    assert_eq!(outcome.code, 1);
}

#[test]
fn each_gain_has_a_line() {
    let css = "@media print{.a:hover{display:none}}.b:hover{display:block}";
    let outcome = run("gains", "a btn\nb btn\nc btn", css);
    assert_eq!(
        outcome.written.unwrap(),
        "@media print{.btn:hover{display:none}}.btn:hover{display:block}"
    );
    let expected = "in.css:1:23: .a:hover { display: none } in @media print is gained by b, c
in.css:1:46: .b:hover { display: block } is gained by a, c
";
    assert_eq!((outcome.code, outcome.stdout.as_str()), (1, expected));
}

#[test]
fn a_plain_renaming_has_no_gains() {
    let css = ".a{color:red;float:right}.b{color:blue}.c{color:blue}";
    let outcome = run("plain", "a btn", css);
    assert_eq!((outcome.code, outcome.stdout.as_str()), (0, ""));
}

#[test]
fn a_second_run_changes_nothing_but_reports_gains() {
    let outcome = run("second-run", BUTTONS, ".btn,.btn{top:0}");
    assert_eq!(outcome.written.unwrap(), ".btn,.btn{top:0}");
    let expected = "in.css:1:11: .btn { top: 0 } is gained by a, b\n";
    assert_eq!((outcome.code, outcome.stdout.as_str()), (1, expected));
}

#[test]
fn gains_and_exclusions_come_last_and_take_one_line_each() {
    let css = ":not(.b){}.a,\r\np{i\rb{margin:0\n1px!important}}[class=a]{}";
    let outcome = run("last", BUTTONS, css);
    let expected = "in.css:4:16: renaming a to btn changes what this attribute selector matches
in.css:3:3: i b { margin: 0 1px !important } in .btn, p is gained by b
in.css:1:7: excluding b now shuts out its whole family
";
    assert_eq!((outcome.code, outcome.stdout.as_str()), (1, expected));
}

#[test]
fn an_exclusion_is_located() {
    let outcome = run("exclusion", BUTTONS, ".a:not(.b){color:red}");
    assert_eq!(outcome.written.unwrap(), ".btn:not(.btn){color:red}");
    assert_eq!(
        outcome.stdout,
        "in.css:1:9: excluding b now shuts out its whole family\n"
    );
    assert_eq!(outcome.code, 1);
}

#[test]
fn a_bad_table_writes_nothing() {
    for (table, message) in [
        ("a b\nc", "table.txt: line 2 needs exactly two names\n"),
        (
            ".a b",
            "row 1 of the renaming table: write a class name without its dot\n",
        ),
    ] {
        let outcome = run("bad-table", table, ".a {}");
        assert_eq!(outcome.stderr, message);
        assert_eq!((outcome.code, outcome.written), (2, None));
    }
}

#[test]
fn a_file_that_is_not_utf8_is_refused() {
    let outcome = run("latin-1", "a b", b".a { content: '\xe9' }");
    assert!(outcome.stderr.starts_with("in.css: "));
    assert_eq!((outcome.code, outcome.written), (2, None));
}

#[test]
fn the_example_has_three_conflicts_and_five_gains() {
    let table = include_str!("../../../examples/renames.txt");
    let outcome = run(
        "example",
        table,
        include_str!("../../../examples/buttons.css"),
    );
    let expected = r"conflict over color for .btn
  in.css:4:12: .btn-old { color: black !important } wins
  in.css:2:11: .button { color: white } loses by importance
conflict over background-color for &:hover in .btn
  in.css:9:13: &:hover { background: url(glow.cta.png) } wins
  in.css:5:18: .btn-old:hover { background-color: silver } loses by order
conflict over width for .btn in @media (max-width: 600px)
  in.css:14:17: .ui\:button { width: auto } wins
  in.css:13:27: .form-submit { width: 100% } loses by order
in.css:17:1: copied untouched: invalid selector
in.css:3:27: .button-group > .button { margin: 0 } is gained by btn-old, cta, form-submit, ui:button
in.css:4:12: .btn-old { color: black !important } is gained by cta, form-submit, ui:button
in.css:8:3: .cta { padding: 4px 8px } is gained by btn-old, form-submit, ui:button
in.css:9:13: &:hover { background: url(glow.cta.png) } in .btn is gained by btn-old, button, form-submit, ui:button
in.css:14:17: .ui\:button { width: auto } in @media (max-width: 600px) is gained by btn-old, button, cta
";
    assert_eq!((outcome.code, outcome.stdout.as_str()), (1, expected));
}
