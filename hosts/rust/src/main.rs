//! A build step that merges the class names in one stylesheet. It reads and writes the files, and
//! leaves all of CSS to the library.

use std::env;
use std::fs::{self, File, Permissions};
use std::io::{self, BufWriter, Write};
use std::path::{Path, PathBuf};
use std::process::{self, ExitCode};

use stet_classmerge::{
    merge, Conflict, Contender, Gain, Location, Merged, Precedence, Reason, Rename,
};

const USAGE: &str = "usage: merge-classes TABLE INPUT OUTPUT
Each line of TABLE has an old class name, a space and a new one.";

const EXIT_NEEDS_REVIEW: u8 = 1;
const EXIT_FAILED: u8 = 2;

fn main() -> ExitCode {
    let paths: Vec<PathBuf> = env::args_os().skip(1).map(PathBuf::from).collect();
    let outcome = match paths.as_slice() {
        [table, input, output] => merge_file(table, input, output),
        _ => Err(USAGE.to_string()),
    };

    match outcome {
        Ok(code) => code,
        Err(message) => {
            // If this can't be printed either, the exit code still tells.
            let _ = writeln!(io::stderr(), "{message}");
            ExitCode::from(EXIT_FAILED)
        }
    }
}

/// The report comes first, since a stylesheet that's merged in place can't give it again.
fn merge_file(table: &Path, input: &Path, output: &Path) -> Result<ExitCode, String> {
    let renames = parse_table(&read(table)?).map_err(|error| about(table, error))?;
    let merged = merge(&read(input)?, &renames).map_err(|error| error.to_string())?;
    let findings = report(input, &merged);
    print(&findings).map_err(|error| format!("can't print the report: {error}"))?;
    save(output, &merged.css).map_err(|error| about(output, error))?;
    Ok(if findings.is_empty() {
        ExitCode::SUCCESS
    } else {
        ExitCode::from(EXIT_NEEDS_REVIEW)
    })
}

fn print(lines: &[String]) -> io::Result<()> {
    let mut stdout = BufWriter::new(io::stdout());
    for line in lines {
        writeln!(stdout, "{line}")?;
    }
    stdout.flush()
}

/// Writes the file that `path` leads to, and keeps any links on the way.
fn save(path: &Path, text: &str) -> io::Result<()> {
    let path = follow_broken_links(path)?;
    match fs::metadata(&path) {
        Ok(old) if old.is_file() => {
            replace(&fs::canonicalize(path)?, text, Some(old.permissions()))
        }
        // A device or a pipe, such as /dev/null, mustn't be replaced.
        Ok(_) => fs::write(path, text),
        Err(error) if error.kind() == io::ErrorKind::NotFound => replace(&path, text, None),
        Err(error) => Err(error),
    }
}

/// If links lead from `path` to a missing file, returns that file's path, and otherwise `path`.
fn follow_broken_links(path: &Path) -> io::Result<PathBuf> {
    let mut path = path.to_path_buf();
    // `try_exists` fails on a loop of links, so this comes to an end.
    while path.is_symlink() && !path.try_exists()? {
        path = path.with_file_name(fs::read_link(&path)?);
    }
    Ok(path)
}

/// Replaces a file only once all of its new text is on the disk, since it may be the only copy.
fn replace(target: &Path, text: &str, permissions: Option<Permissions>) -> io::Result<()> {
    let mut draft = target.as_os_str().to_owned();
    draft.push(format!(".{}.tmp", process::id()));
    let file = File::create(&draft)?;
    let saved = fill(file, text, permissions).and_then(|()| fs::rename(&draft, target));
    if saved.is_err() {
        let _ = fs::remove_file(&draft);
    }
    saved
}

fn fill(mut file: File, text: &str, permissions: Option<Permissions>) -> io::Result<()> {
    if let Some(permissions) = permissions {
        file.set_permissions(permissions)?;
    }
    file.write_all(text.as_bytes())?;
    file.sync_all()
}

fn read(path: &Path) -> Result<String, String> {
    fs::read_to_string(path).map_err(|error| about(path, error))
}

fn about(path: &Path, error: impl std::fmt::Display) -> String {
    format!("{}: {error}", path.display())
}

fn parse_table(text: &str) -> Result<Vec<Rename>, String> {
    let mut renames = Vec::new();
    for (index, line) in text.trim_start_matches('\u{feff}').lines().enumerate() {
        match line.split_ascii_whitespace().collect::<Vec<_>>()[..] {
            [] => {}
            [old_name, new_name] => renames.push(Rename {
                old_name: old_name.into(),
                new_name: new_name.into(),
            }),
            _ => return Err(format!("line {} needs exactly two names", index + 1)),
        }
    }
    Ok(renames)
}

fn report(input: &Path, merged: &Merged) -> Vec<String> {
    let mut lines = Vec::new();
    for conflict in &merged.conflicts {
        lines.extend(conflict_lines(input, conflict));
    }
    for part in &merged.unparsed {
        let place = place(input, &part.location);
        lines.push(format!(
            "{place}: copied untouched: {}",
            explain(&part.reason)
        ));
    }
    for selector in &merged.attribute_selectors {
        let place = place(input, &selector.location);
        lines.push(format!(
            "{place}: renaming {} to {} changes what this attribute selector matches",
            selector.old_name, selector.new_name
        ));
    }
    lines.extend(merged.gains.iter().map(|gain| gain_line(input, gain)));
    for exclusion in &merged.exclusions {
        let place = place(input, &exclusion.location);
        lines.push(format!(
            "{place}: excluding {} now shuts out its whole family",
            exclusion.written
        ));
    }
    lines
}

fn conflict_lines(input: &Path, conflict: &Conflict) -> Vec<String> {
    let heading = format!(
        "conflict over {} for {}{}",
        conflict.property,
        conflict.selector,
        nesting(&conflict.enclosing)
    );

    let mut lines = vec![heading, contender_line(input, &conflict.winner, "wins")];
    for loser in &conflict.losers {
        let outcome = match loser.lost_by {
            Precedence::Importance => "loses by importance",
            Precedence::Order => "loses by order",
        };
        lines.push(contender_line(input, &loser.contender, outcome));
    }
    lines
}

fn contender_line(input: &Path, contender: &Contender, outcome: &str) -> String {
    let place = place(input, &contender.location);
    format!("  {place}: {} {outcome}", as_rule(contender))
}

/// A selector or a value may run over several lines, but a gain has just one.
fn gain_line(input: &Path, gain: &Gain) -> String {
    let quoted = as_rule(&gain.winner) + &nesting(&gain.enclosing);
    format!(
        "{}: {} is gained by {}",
        place(input, &gain.winner.location),
        quoted.replace("\r\n", " ").replace(['\r', '\n'], " "),
        gain.members.join(", ")
    )
}

fn nesting(enclosing: &[String]) -> String {
    let innermost_first = enclosing.iter().rev();
    innermost_first.flat_map(|it| [" in ", it]).collect()
}

fn as_rule(contender: &Contender) -> String {
    let Contender {
        selector,
        property,
        value,
        ..
    } = contender;
    let importance = if contender.is_important {
        " !important"
    } else {
        ""
    };
    format!("{selector} {{ {property}: {value}{importance} }}")
}

fn place(input: &Path, location: &Location) -> String {
    format!("{}:{}:{}", input.display(), location.line, location.column)
}

fn explain(reason: &Reason) -> &'static str {
    match reason {
        Reason::InvalidSelector => "invalid selector",
        Reason::InvalidDeclaration => "invalid declaration",
        Reason::InvalidAtRule => "invalid at-rule",
        Reason::UnknownAtRule => "unknown at-rule",
        Reason::Unfinished => "the file ends before this rule does",
    }
}
