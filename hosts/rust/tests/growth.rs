//! Checks that the work grows with the size of a stylesheet, and not with its square.

mod common;

use std::time::{Duration, Instant};

use common::{is_ever_fast, merged};

const SMALL: usize = 60;
const FACTOR: usize = 32;
const ATTEMPTS: usize = 10;

/// Linear work gives about 1, and quadratic work up to `FACTOR`.
const ALLOWED_RATIO: u32 = 4;

fn time(css: &str, repeats: usize) -> Duration {
    let start = Instant::now();
    for _ in 0..repeats {
        assert!(merged(css).unparsed.is_empty());
    }
    start.elapsed()
}

/// Compares one large stylesheet with as many small ones as make up its size.
fn assert_linear(stylesheet: impl Fn(usize) -> String) {
    assert_grows_by(FACTOR, SMALL, stylesheet);
}

/// Compares one large stylesheet with `repeats` small ones, which have `count` of each part.
fn assert_grows_by(repeats: usize, count: usize, stylesheet: impl Fn(usize) -> String) {
    let (small, large) = (stylesheet(count), stylesheet(count * FACTOR));
    let is_fast = is_ever_fast(ATTEMPTS, || {
        time(&large, 1) < time(&small, repeats) * ALLOWED_RATIO
    });
    assert!(is_fast, "too slow with more of {}", stylesheet(2));
}

/// The size of a stylesheet, and of the selectors and preludes that its gains quote.
fn size_with_gains(css: &str) -> usize {
    let gains = merged(css).gains;
    let quoted = gains
        .iter()
        .flat_map(|gain| gain.enclosing.iter().chain([&gain.selector]));
    css.len() + quoted.map(String::len).sum::<usize>()
}

/// Repeats a pattern, with a number in place of its `#`.
fn numbered(pattern: &str, numbers: impl Iterator<Item = usize>) -> String {
    numbers
        .map(|n| pattern.replace('#', &n.to_string()))
        .collect()
}

#[test]
fn many_conditions_in_a_long_list() {
    assert_linear(|n| numbered(".x#,", 0..n) + "p{" + &numbered("@media x#{top:1}", 0..n) + "}");
}

#[test]
fn many_declarations_for_a_repeated_selector() {
    assert_linear(|n| ".a,".repeat(n) + ".b{" + &numbered("--x#:1;", 0..n) + "}");
}

#[test]
fn many_declarations_for_selectors_that_merge_within_their_rule() {
    assert_linear(|n| numbered(".a .x#,.b .x#,", 0..n) + "p{" + &numbered("x#:1;", 0..n) + "}");
}

#[test]
fn many_resets_of_many_properties() {
    assert_linear(|n| ".a{all:unset}".repeat(n) + ".b{" + &numbered("x#:1;", 0..n) + "}");
}

#[test]
fn two_classes_nested_in_turn() {
    assert_linear(|n| "&.x{&.y{".repeat(n) + &"}}".repeat(n));
}

/// Each way to make what's around a block large. Each ends by opening a block for `.b`.
const SURROUNDINGS: [fn(usize) -> String; 7] = [
    |n| numbered(".x#,", 0..n) + ".b{",
    |n| ".a,".repeat(n) + ".b{",
    |n| numbered(".x#", 0..n) + ".b{",
    |n| numbered(".x# ", 0..n) + ".b{",
    |n| ".a{all:unset}".repeat(n) + ".b{",
    |n| numbered(".x#{}", 0..n) + &numbered("&.x#{", (0..n).rev()) + ".a{top:0}.b{",
    |n| numbered("@media x#{}", 0..n) + &numbered("@media x#{", (0..n).rev()) + ".a{top:0}.b{",
];

/// Each kind of thing that a block can have many of.
const CONTENTS: [&str; 10] = [
    "x#:1;",
    "all:unset;x#:1;",
    "@media x#{top:1}",
    "@layer x#{top:1}",
    "@scope(.x#){top:1}",
    ".x#{top:1}",
    "&.x#{top:1}",
    "&&.x#{top:1}",
    ".x# :not(&){top:1}",
    "[class='a x#']{top:1}",
];

fn block_in(surroundings: fn(usize) -> String, content: &str, n: usize) -> String {
    let css = surroundings(n) + &numbered(content, 0..n);
    let depth = css.matches('{').count() - css.matches('}').count();
    ".a{top:0}".to_string() + &css + &"}".repeat(depth)
}

/// Each gain quotes all that's around it, so here the report itself may grow with the square.
#[test]
fn any_large_block_in_any_large_surroundings() {
    let count = SMALL / 4;
    for surroundings in SURROUNDINGS {
        for content in CONTENTS {
            let stylesheet = |n| block_in(surroundings, content, n);
            let [small, large] = [count, count * FACTOR].map(|n| size_with_gains(&stylesheet(n)));
            assert_grows_by(large / small, count, stylesheet);
        }
    }
}

/// With a copy for the other member, nothing is gained, so there's no large report to allow for.
#[test]
fn any_large_block_in_any_large_surroundings_for_both_members() {
    for surroundings in SURROUNDINGS {
        for content in CONTENTS {
            assert_linear(|n| {
                let css = block_in(surroundings, content, n);
                let swapped = css.replace(".a", "%").replace(".b", ".a");
                css + &swapped.replace('%', ".b")
            });
        }
    }
}

#[test]
fn many_conditions_in_a_long_list_inside_a_whole_family() {
    assert_linear(|n| {
        let block = numbered("@media x#{top:1}", 0..n);
        format!(".a,.b{{{}p{{{block}}}}}", numbered(".x#,", 0..n))
    });
}
