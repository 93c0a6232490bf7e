// What a folder holds.

// A link has the kind of what it leads to. `special` is a pipe, a socket or a device, and `unknown`
// is a broken link or a name that can't be looked up.
pub type Kind = folder | file | special | unknown

pub data Entry { name: Text, kind: Kind, is_link: Bool = false }
