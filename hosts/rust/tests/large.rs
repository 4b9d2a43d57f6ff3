//! Calls the library with stylesheets that are far larger and deeper than real ones, on the small
//! stack of a test's thread.

mod common;

use common::{merged, row};
use stet_classmerge::{merge, Merged, Rename};

const COUNT: usize = 100_000;

/// Checks the new text too. These stylesheets have nothing else that looks like `.a` or `.b`.
fn checked(css: &str) -> Merged {
    let result = merged(css);
    assert!(result.css == css.replace(".b", ".btn").replace(".a", ".btn"));
    result
}

fn numbered(part: impl Fn(usize) -> String) -> String {
    (0..COUNT).map(part).collect()
}

#[test]
fn many_conflicts_on_one_line() {
    let css =
        numbered(|n| format!(".é{n} .a{{color:red;margin:0}}.é{n} .b{{color:blue;margin:0}}"));
    let conflicts = checked(&css).conflicts;
    assert_eq!(conflicts.len(), COUNT);

    let last = &conflicts[COUNT - 1].winner.location;
    assert_eq!(last.column, css[..last.start].chars().count() + 1);
}

#[test]
fn many_rules_for_one_selector() {
    let css = numbered(|n| format!(".a{{top:{n}px;--x{n}:1}}.b{{top:{n}em}}"));
    assert_eq!(checked(&css).conflicts.len(), 1);
}

#[test]
fn numbers_with_a_million_digits() {
    let (zeros, nines) = ("0".repeat(10 * COUNT), "9".repeat(10 * COUNT));
    for (first, second, conflicts) in [
        (format!("1{zeros}"), format!("1e{}", zeros.len()), 0),
        (format!("10e{nines}"), format!("1e1{zeros}"), 0),
        (format!("1e{nines}"), format!("1e1{zeros}"), 1),
        (format!("1.{zeros}1"), format!("1.{zeros}"), 1),
    ] {
        let css = format!(".a{{top:{first}px}}.b{{top:{second}px}}");
        assert_eq!(checked(&css).conflicts.len(), conflicts);
    }
}

#[test]
fn many_selectors_on_the_class_attribute() {
    let long = format!("[class='{}b']{{}}", numbered(|n| format!("x{n} ")));
    let css = numbered(|n| format!("[class*='x{n} a' i],")) + &long;
    let found = checked(&css).attribute_selectors;
    assert_eq!(found.len(), COUNT + 1);
    assert_eq!(found[COUNT].old_name, "b");
}

#[test]
fn deeply_nested_rules() {
    for opening in [
        numbered(|n| format!("@media (width:{n}px){{")),
        numbered(|n| format!("&.x{n}{{")),
        numbered(|_| "i,p{".to_string()),
        // Written out flat, this selector would double at each level.
        numbered(|_| "&&{".to_string()),
    ] {
        let closing = "}".repeat(COUNT);
        let css = format!("p{{{opening}.a{{top:1}}.b{{top:2}}{closing}}}");
        assert_eq!(checked(&css).conflicts[0].enclosing.len(), COUNT + 1);
    }
}

#[test]
fn deeply_nested_selectors() {
    let (opening, closing) = (":is(".repeat(COUNT), ")".repeat(COUNT));
    let css = format!("{opening}.a{closing}{{top:1}}{opening}.b{closing}{{top:2}}");
    assert_eq!(checked(&css).conflicts.len(), 1);
}

#[test]
fn a_gain_deep_inside_a_list_of_members() {
    let (opening, closing) = (":is(".repeat(COUNT), ")".repeat(COUNT));
    let (rules, ends) = ("&:hover{".repeat(COUNT), "}".repeat(COUNT));
    let css = format!("{opening}.a,.b{closing}{{{rules}top:0;.a{{top:1}}{ends}}}");
    let gains = checked(&css).gains;
    assert_eq!(gains.len(), 1);
    assert_eq!(gains[0].members, ["b"]);
    assert_eq!(gains[0].enclosing.len(), COUNT + 1);
}

#[test]
fn many_gains_and_exclusions() {
    let found = checked(&numbered(|n| {
        format!(".x{n} .a{{top:0;i:not(&){{top:1}}}}")
    }));
    assert_eq!((found.gains.len(), found.exclusions.len()), (COUNT, COUNT));
}

#[test]
fn a_family_with_many_members() {
    let renames: Vec<Rename> = (0..COUNT).map(|n| row(&format!("x{n}"), "btn")).collect();
    let css = numbered(|n| format!(".x{n}{{top:0}}")) + &numbered(|n| format!(".x{n},"));
    let gains = merge(&(css + "p{left:0}.x0{right:0}"), &renames)
        .unwrap()
        .gains;
    assert_eq!(gains.len(), 1);
    assert_eq!(gains[0].members.len(), COUNT - 1);
}

#[test]
fn many_things_that_are_never_closed() {
    for opening in ["{", "(", "/* ", "url(", "'\n"] {
        assert_eq!(checked(&opening.repeat(COUNT)).unparsed.len(), 1);
    }
}
