// Records what each byte of a Markdown page is to its reader. A byte is markup until it's shown to
// be prose.

import ../protection { Span }

internal type Role = prose | unseen

internal data Roles { bytes: [u8], of: List<Role> }

internal fn Roles.new(bytes: [u8]) -> Roles {
  Roles { bytes, of: List.filled(bytes.size, Role.unseen) }
}

internal fn Roles.set(edit self, start: Size, end: Size, role: Role) { @of[start..end].fill(role) }

internal fn Roles.is_prose(self, at: Size) -> Bool { @of[at] is :prose }

// Gives each run of bytes that aren't prose.
internal fn Roles.markup(self) -> List<Span> {
  var spans = List<Span>(), start = 0
  for at in 0..=@of.size {
    if at < @of.size and not @is_prose(at) { continue }
    if start < at { spans.push(Span { start, end: at }) }
    start = at + 1
  }

  spans
}
