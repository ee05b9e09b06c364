// Finds which template a path belongs to. The templates are kept as a tree of their segments, so a
// path is only compared with those that begin as it does.
part proofs/matching

import ./templates { Segment, Template, best_fit, fits, is_as_specific, segments_of }

pub type Matcher { pub readonly known: List<Template>, root: Branch }
  claim @root.has_just(@known)

// `position` is that of the template which ends here, if there is one.
type Branch { position: Size? = none, next: Map<Segment, Branch> = Map() }

pub fn Matcher.of(take known: List<Template>) -> Matcher {
  claim identical(result.known, known)

  var root = Branch {}
  for position, template in known {
    // The tree has just the templates that came before this one.
    invariant root.has_just(known[..position])

    root.add(template.segments, position)
  }

  Matcher { known, root }
}

// allow(deep-input): a template has at most 64 segments.
fn Branch.add(edit self, segments: [Segment], position: Size) {
  decreases segments.size
  claim every other: List<Segment> {
    @at(other) == if other == segments { some(position) } else { (old self).at(other) }
  }

  if segments.is_empty() {
    @position = position
  } else {
    @next.get_or_insert(segments[0], Branch {}).add(segments[1..], position)
  }
}

// The shape of the most specific template that matches the path.
pub fn Matcher.shape_for(self, path: Str) -> Text? {
  claim result == templates.shape_for(@known, path)
  claim (result is none)
    == every template in @known { not fits(template.segments, segments_of(path)) }

  segments = segments_of(path)
  position = try @root.find(segments)
  proof best_is_chosen(self, segments, position)
  @known[position].shape()
}

fn Branch.find(self, path: [Text]) -> Size? {
  claim (result is none) == @has_no_fit(path)
  claim if result is some(position) { @leads_to(path, position) }

  name = path.first() else return @position
  proof one_step(self, path)

  // A literal wins over a parameter.
  @next.get(:literal(name))?.find(path[1..]) else @next.get(:parameter)?.find(path[1..])
}

// The positions in `known` of all the templates that match the path, the most specific first.
pub fn Matcher.all_fits(self, path: Str) -> List<Size> { @root.find_all(segments_of(path)) }

fn Branch.find_all(self, path: [Text]) -> List<Size> {
  name = path.first() else return if @position is some(found) { [found] } else { [] }
  (@next.get(:literal(name))?.find_all(path[1..]) else [])
    + (@next.get(:parameter)?.find_all(path[1..]) else [])
}
