//! Calls the library with one list of selectors that names thousands of families.

mod common;

use std::time::{Duration, Instant};

use common::{is_ever_fast, row};
use stet_classmerge::{merge, Rename};

const NAMES: usize = 4000;
const ATTEMPTS: usize = 3;
const TIME_LIMIT: Duration = Duration::from_secs(10);

/// For four times the names. Work that grows with their square gives 16.
const ALLOWED_RATIO: u32 = 32;

/// Merges classes in pairs, and checks the answer. `%` stands for a list of all but `left_out`.
fn time(pattern: &str, count: usize, left_out: Option<&str>) -> Duration {
    let renames: Vec<Rename> = (0..count)
        .map(|n| row(&format!("c{n}"), &format!("n{}", n / 2)))
        .collect();
    let list: Vec<String> = renames
        .iter()
        .filter(|row| Some(row.old_name.as_str()) != left_out)
        .map(|row| format!(".{}", row.old_name))
        .collect();

    let start = Instant::now();
    let merged = merge(&pattern.replace('%', &list.join(",")), &renames).unwrap();
    let elapsed = start.elapsed();

    assert!(merged.conflicts.is_empty() && merged.unparsed.is_empty());
    assert!(merged.exclusions.is_empty() && merged.attribute_selectors.is_empty());
    let gains: Vec<String> = merged
        .gains
        .iter()
        .map(|it| (&it.winner, it.members.join(" ")))
        .map(|(winner, members)| format!("{}:{} for {members}", winner.property, winner.value))
        .collect();
    let expected = left_out.map(|member| format!("top:0 for {member}"));
    assert_eq!(gains, Vec::from_iter(expected));
    elapsed
}

#[test]
fn a_list_of_many_families_takes_seconds_and_grows_with_its_square() {
    for pattern in ["%{&:hover{top:0}}", ":where(%){top:0}"] {
        for left_out in [None, Some("c1")] {
            let is_fast = is_ever_fast(ATTEMPTS, || {
                let [small, large] = [NAMES / 4, NAMES].map(|n| time(pattern, n, left_out));
                println!("{small:?}, and then {large:?}");
                large < TIME_LIMIT && large < small * ALLOWED_RATIO
            });
            assert!(is_fast, "too slow for {pattern} without {left_out:?}");
        }
    }
}
