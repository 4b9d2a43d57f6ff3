//! A build step that merges the class names in one stylesheet. It reads and writes the files, and
//! leaves all of CSS to the library.

use std::path::{Path, PathBuf};
use std::process::ExitCode;
use std::{env, fs};

use stet_classmerge::{merge, Conflict, Contender, Location, Merged, Precedence, Reason, Rename};

const USAGE: &str = "usage: merge-classes TABLE INPUT OUTPUT
Each line of TABLE has an old class name, a space and a new one.";

const EXIT_NEEDS_REVIEW: u8 = 1;
const EXIT_FAILED: u8 = 2;

fn main() -> ExitCode {
    let paths: Vec<PathBuf> = env::args_os().skip(1).map(PathBuf::from).collect();
    let outcome = match paths.as_slice() {
        [table, input, output] => merge_file(table, input, output),
        _ => Err(USAGE.to_string()),
    };

    match outcome {
        Ok(findings) if findings.is_empty() => ExitCode::SUCCESS,
        Ok(findings) => {
            println!("{}", findings.join("\n"));
            ExitCode::from(EXIT_NEEDS_REVIEW)
        }
        Err(message) => {
            eprintln!("{message}");
            ExitCode::from(EXIT_FAILED)
        }
    }
}

/// Writes the merged stylesheet, and returns the lines of the report on it.
fn merge_file(table: &Path, input: &Path, output: &Path) -> Result<Vec<String>, String> {
    let renames = parse_table(&read(table)?).map_err(|error| about(table, error))?;
    let merged = merge(&read(input)?, &renames).map_err(|error| error.to_string())?;
    fs::write(output, &merged.css).map_err(|error| about(output, error))?;
    Ok(report(input, &merged))
}

fn read(path: &Path) -> Result<String, String> {
    fs::read_to_string(path).map_err(|error| about(path, error))
}

fn about(path: &Path, error: impl std::fmt::Display) -> String {
    format!("{}: {error}", path.display())
}

fn parse_table(text: &str) -> Result<Vec<Rename>, String> {
    let mut renames = Vec::new();
    for (index, line) in text.trim_start_matches('\u{feff}').lines().enumerate() {
        match line.split_ascii_whitespace().collect::<Vec<_>>()[..] {
            [] => {}
            [old_name, new_name] => renames.push(Rename {
                old_name: old_name.into(),
                new_name: new_name.into(),
            }),
            _ => return Err(format!("line {} needs exactly two names", index + 1)),
        }
    }
    Ok(renames)
}

fn report(input: &Path, merged: &Merged) -> Vec<String> {
    let mut lines = Vec::new();
    for conflict in &merged.conflicts {
        lines.extend(conflict_lines(input, conflict));
    }
    for part in &merged.unparsed {
        let place = place(input, &part.location);
        lines.push(format!(
            "{place}: copied untouched: {}",
            explain(&part.reason)
        ));
    }
    lines
}

fn conflict_lines(input: &Path, conflict: &Conflict) -> Vec<String> {
    let mut heading = format!(
        "conflict over {} for {}",
        conflict.property, conflict.selector
    );
    for prelude in conflict.enclosing.iter().rev() {
        heading += &format!(" in {prelude}");
    }

    let mut lines = vec![heading, contender_line(input, &conflict.winner, "wins")];
    for loser in &conflict.losers {
        let outcome = match loser.lost_by {
            Precedence::Importance => "loses by importance",
            Precedence::Order => "loses by order",
        };
        lines.push(contender_line(input, &loser.contender, outcome));
    }
    lines
}

fn contender_line(input: &Path, contender: &Contender, outcome: &str) -> String {
    let Contender {
        selector,
        property,
        value,
        ..
    } = contender;
    let place = place(input, &contender.location);
    let importance = if contender.is_important {
        " !important"
    } else {
        ""
    };
    format!("  {place}: {selector} {{ {property}: {value}{importance} }} {outcome}")
}

fn place(input: &Path, location: &Location) -> String {
    format!("{}:{}:{}", input.display(), location.line, location.column)
}

fn explain(reason: &Reason) -> &'static str {
    match reason {
        Reason::InvalidSelector => "invalid selector",
        Reason::InvalidDeclaration => "invalid declaration",
        Reason::InvalidAtRule => "invalid at-rule",
        Reason::UnknownAtRule => "unknown at-rule",
        Reason::Unfinished => "the file ends before this rule does",
    }
}
