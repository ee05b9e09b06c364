// Path templates, such as /invoices/{id}, and which of them a call's path belongs to.

pub const max_templates = 5000
pub const max_path_size = 2000

// Each batch builds a Matcher, which takes memory for every segment of every template.
const max_segments = 64

const reserved = ascii_set("\{}?#%* ")
const path_ends = ascii_set("?#")

pub type Segment = literal(Text) | parameter

// `text` is the template as staff first wrote it. `position` is how many templates had been added
// before it, or 0 if it was saved before those were counted.
pub data Template { text: Text, segments: List<Segment>, position: Size = 0 }

// Returns none unless the text is within the limits, it starts with a slash, and each segment is a
// name or a whole {name}.
pub fn Template.parse(text: Str) -> Template? {
  if not text.starts_with("/") or text.size > max_path_size { return none }
  var segments = List<Segment>()
  for part in text.split('/') {
    if not part.is_empty() { segments.push(try parse_segment(part)) }
  }

  if segments.size <= max_segments { Template { text, segments } } else { none }
}

fn parse_segment(part: Str) -> Segment? {
  if part.strip_prefix("\{")?.strip_suffix("}") is some(name) {
    return if is_plain_name(name) { :parameter } else { none }
  }

  if is_plain_name(part) { :literal(part) } else { none }
}

// Other notations, such as :id and *, are refused, since as literals they'd silently match nothing.
fn is_plain_name(name: Str) -> Bool {
  not name.is_empty()
    and not name.starts_with(":")
    and name.find_in(reserved) is none
    and not name.chars.any(char => char.is_unsafe_to_print())
}

// What identifies a template. It leaves out the parameters' names, so /a/{id} and /a/{key} are one.
pub fn Template.shape(self) -> Text {
  parts = @segments.map(segment => match segment {
    :literal(name) => copy name
    :parameter => "\{}"
  })

  "/" + parts.join("/")
}

// A call's path, without its query or its fragment.
pub fn without_query(path: Str) -> Str { path[..path.find_in(path_ends) else path.size] }

// A path's segments, decoded. One with a broken escape stays as it is, and can fill a parameter.
pub fn segments_of(path: Str) -> List<Text> {
  var segments = List<Text>()
  for part in without_query(path).split('/') {
    if not part.is_empty() { segments.push(part.percent_decode() else copy part) }
  }

  segments
}

pub spec fn fits(segments: [Segment], path: [Text]) -> Bool {
  segments.size == path.size and every at, segment in segments {
    if segment is :literal(name) { name == path[at] }
  }
}

// Where the two first differ, if they do, `one` has the literal.
pub spec fn is_as_specific(one: [Segment], other: [Segment]) -> Bool {
  decreases one.size

  if one.size == 0 or other.size == 0 { return true }
  if one[0] == other[0] { is_as_specific(one[1..], other[1..]) } else { one[0] is :literal(_) }
}

pub spec fn best_fit(known: [Template], path: [Text]) -> Template? {
  known.first_where(
    best => fits(best.segments, path) and every other in known {
      if fits(other.segments, path) { is_as_specific(best.segments, other.segments) }
    }
  )
}

// The shape of the template that a call to this path counts under.
pub spec fn shape_for(known: [Template], path: Str) -> Text? {
  opaque
  shape_of(try best_fit(known, try decoded(path)))
}

// `segments_of` and `shape`, in forms that a claim can call.
fn decoded(path: Str) -> List<Text>? { segments_of(path) }
fn shape_of(template: Template) -> Text? { template.shape() }

// Of two templates that match a path, the first to have a literal against a parameter wins.
fn Template.wins_over(self, other: Template) -> Bool {
  @segments.map(segment => segment is :literal(_))
    > other.segments.map(segment => segment is :literal(_))
}

// Whether some path that matches `other` matches this template better.
pub fn Template.takes_paths_from(self, other: Template) -> Bool {
  if @segments.size != other.segments.size { return false }
  for at, segment in @segments {
    if segment is :literal(name) and other.segments[at] is :literal(theirs) and name != theirs {
      return false
    }
  }

  @wins_over(other)
}
