// Finds the headings that a page's own links point to.

import html
import ../changes as edits { Change }
import ../emoji
import ../protection { Span }
import ./anchors { AnchorKey }
import ./roles { Roles }
import ./tags { Tag }

// What's gathered while a page is read.
internal data Sightings {
  // The keys of what follows the "#" of each target that starts with one.
  fragments: Set<AnchorKey> = Set(),
  // The text of each heading that has no id of its own.
  headings: List<Span> = [],
  // The last offset that has each key of an id.
  ids: Map<AnchorKey, Size> = Map(),
  open_heading: Size? = none,
}

internal fn Sightings.add_target(edit self, bytes: [u8], target: Span) {
  written = bytes[target.start..target.end].utf8_lossy()
  address = html.unescape_attribute(written.trim().replace("\\", ""))
  fragment = address.strip_prefix("#") else return
  @fragments.extend(anchors.keys_of_fragment(fragment.percent_decode_lenient()))
}

fn Sightings.add_id(edit self, id: [u8], offset: Size) {
  for key in anchors.keys_of_fragment(id) { @ids[key] = offset }
}

internal fn Sightings.add_attributes(edit self, bytes: [u8], tag: Tag) {
  if tag.value(bytes, "href") is some(target) { @add_target(bytes, target) }
  for attribute in ["id", "name"] {
    if tag.value(bytes, attribute) is some(id) { @add_id(bytes[id.start..id.end], tag.start) }
  }
}

internal fn Sightings.add_tag(edit self, bytes: [u8], tag: Tag) {
  @add_attributes(bytes, tag)
  if tag.name.bytes is not ['h', '1'..='6'] { return }

  if not tag.is_closing {
    @open_heading = tag.end
  } else if @open_heading.take() is some(start) {
    @headings.push(Span { start, end: tag.start })
  }
}

// Takes a heading whose other markup has been found, and hides its id if it ends in one.
internal fn Sightings.add_heading(edit self, heading: Span, edit roles: Roles) {
  if id_start(heading, roles) is some(start) {
    roles.hide(start, heading.end)
    @add_id(roles.bytes[start + 2..heading.end - 1].cut(' ').0, start)
  } else {
    @headings.push(heading)
  }
}

fn id_start(heading: Span, roles: Roles) -> Size? {
  (before, rest) = (try roles.bytes[heading.start..heading.end].strip_suffix("}")).cut_last('{')
  (start, id) = (heading.start + before.size, try rest)
  is_id = id is ['#', _, ..] and id[1] != ' ' and not id.has('}') and not emoji.has_part_at(id, 0)
  if is_id and roles.is_prose(start) and not before.ends_with("\\") { start } else { none }
}

// A heading, with the pieces of text that it shows.
type Heading { span: Span, parts: List<Part> }
data Part { text: Text, source: Span, describes_image: Bool }

fn Heading.new(span: Span, roles: Roles) -> Heading {
  var parts = List<Part>(), start = span.start, images = 0
  while start < span.end {
    end = roles.run_end(start, span.end)
    if roles.of[start] is :image_start | :exclaimed_footnote_start { images += 1 }
    if roles.of[start] is :image_end | :exclaimed_footnote_end { images -= end - start }
    text = roles.text(start, end)
    if not text.is_empty() {
      parts.push(Part { text, source: Span { start, end }, describes_image: images > 0 })
    }

    start = end
  }

  Heading { span, parts }
}

fn keys_of(parts: [Part]) -> List<AnchorKey> {
  var described = "", visible = ""
  for part in parts {
    described.add(part.text)
    if not part.describes_image { visible.add(part.text) }
  }

  anchors.keys_of_heading(visible, described)
}

pub type Headings {
  pub readonly linked: List<Span> = [],
  others: List<Heading> = [],
  // For each key that a link depends on, the offset of the last place that it may lead to.
  taken: Map<AnchorKey, Size> = Map(),
}

internal fn Headings.new(sightings: Sightings, roles: Roles) -> Headings {
  var found = Headings {}
  if sightings.fragments.is_empty() { return found }

  repeated = Set.of(sightings.fragments.filter_map(it => it.without_repeat()))
  var places = copy sightings.ids
  for span in sightings.headings {
    heading = Heading.new(span, roles)
    wanted = keys_of(heading.parts).filter(it => sightings.fragments.has(it) or repeated.has(it))
    for key in wanted { keep_last(edit places, key, span.start) }
    if wanted.is_empty() { found.others.push(heading) } else { found.linked.push(span) }
  }

  for fragment in sightings.fragments {
    keys = [fragment, fragment.without_repeat() else fragment]
    last = keys.filter_map(it => places.get(it)).max() else continue
    for key in keys { keep_last(edit found.taken, key, last) }
  }

  found
}

fn keep_last(edit offsets: Map<AnchorKey, Size>, key: AnchorKey, offset: Size) {
  edit last = offsets.get_or_insert(key, offset)
  last = max(last, offset)
}

pub fn Headings.may_have_rivals(self) -> Bool { not @others.is_empty() and not @taken.is_empty() }

internal fn Headings.possible_rivals(self) -> List<Span> {
  last = @taken.values().max() else return []
  @others.filter(heading => heading.span.end <= last).map(heading => heading.span)
}

// A link leads to the first place that has its anchor. So if "Color" were respelled, it would take
// the links of a later "Colour". This finds the headings that these changes would do that to.
pub fn Headings.rivals(self, changes: [Change]) -> List<Span> {
  @others.filter_map(heading => {
    if edits.within(heading.span, changes).is_empty() { return none }
    keys = keys_of(heading.parts.map(part => part.respelled(edits.within(part.source, changes))))
    is_rival = keys.any(it => @taken.get(it) is some(last) and heading.span.end <= last)
    if is_rival { heading.span } else { none }
  })
}

// Only prose changes, and a part that's prose has just the bytes of its source.
fn Part.respelled(self, changes: [Change]) -> Part {
  var text = "", copied = 0
  for change in changes {
    text.add(@text[copied..change.at.start - @source.start] + change.replacement)
    copied = change.at.end - @source.start
  }

  Part { ..self, text: text + @text[copied..] }
}
