// Finds the selectors on the `class` attribute whose matches a renaming changes.

import ./locations { Location }

// A selector such as `[class^="btn-"]`, which was left as written, from its `[` to its `]`. The
// names are those of the first row that changes what it matches.
pub data AttributeSelector { location: Location, old_name: Text, new_name: Text }
