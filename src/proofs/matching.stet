// Why the tree gives the template that trying each of them would.
part of matcher

// The position that these segments lead to.
spec fn Branch.at(self, segments: [Segment]) -> Size? {
  decreases segments.size

  first = segments.first() else return @position
  (try @next.get(first)).at(segments[1..])
}

spec fn Branch.has_just(self, known: [Template]) -> Bool {
  (every template in known { @at(template.segments) is not none })
    and every segments: List<Segment> {
      if @at(segments) is some(position) {
        position < known.size and known[position].segments == segments
      }
    }
}

spec fn Branch.has_no_fit(self, path: [Text]) -> Bool {
  every segments: List<Segment> {
    if fits(segments, path) { @at(segments) is none }
  }
}

spec fn Branch.is_best(self, segments: [Segment], path: [Text]) -> Bool {
  fits(segments, path) and every other: List<Segment> {
    if fits(other, path) and @at(other) is not none { is_as_specific(segments, other) }
  }
}

spec fn Branch.leads_to(self, path: [Text], position: Size) -> Bool {
  any segments: List<Segment> { @at(segments) == position and @is_best(segments, path) }
}

proof fn one_step(branch: Branch, path: [Text]) {
  require path.size > 0

  spec literal = branch.next.get(:literal(path[0]))
  spec parameter = branch.next.get(:parameter)
  spec no_literal = if literal is some(next) { next.has_no_fit(path[1..]) } else { true }
  spec no_parameter = if parameter is some(next) { next.has_no_fit(path[1..]) } else { true }
  claim branch.has_no_fit(path) == (no_literal and no_parameter)
  claim every position: Size {
    if literal is some(next) and next.leads_to(path[1..], position) {
      branch.leads_to(path, position)
    }
  }

  claim every position: Size {
    if no_literal and parameter is some(next) and next.leads_to(path[1..], position) {
      branch.leads_to(path, position)
    }
  }

  prove every segments: List<Segment> {
    if fits(segments, path) {
      fits(segments[1..], path[1..])
        and (segments[0] == :literal(path[0]) or segments[0] == :parameter)
        and branch.at(segments) == branch.next.get(segments[0])?.at(segments[1..])
    }
  }

  prove every rest: List<Segment> {
    if literal is some(next) and next.at(rest) is some(position) and fits(rest, path[1..]) {
      not branch.has_no_fit(path)
        and if next.is_best(rest, path[1..]) { branch.leads_to(path, position) }
    }
  } by {
    longer(branch, :literal(path[0]), rest, path)
  }

  prove every rest: List<Segment> {
    if parameter is some(next) and next.at(rest) is some(position) and fits(rest, path[1..]) {
      not branch.has_no_fit(path)
        and if no_literal and next.is_best(rest, path[1..]) { branch.leads_to(path, position) }
    }
  } by {
    longer(branch, :parameter, rest, path)
  }
}

proof fn longer(branch: Branch, first: Segment, rest: List<Segment>, path: [Text]) {
  require path.size > 0, fits(rest, path[1..]), first == :literal(path[0]) or first == :parameter

  spec whole = [first] + rest
  claim fits(whole, path) and branch.at(whole) == branch.next.get(first)?.at(rest)
  claim every other: List<Segment> {
    if other.size > 0 {
      is_as_specific(whole, other)
        == if other[0] == first { is_as_specific(rest, other[1..]) } else { first is :literal(_) }
    }
  }
}

proof fn best_is_chosen(matcher: Matcher, path: [Text], position: Size) {
  require matcher.root.leads_to(path, position)
  claim position < matcher.known.size
    and best_fit(matcher.known, path) is some(best)
    and best.segments == matcher.known[position].segments

  spec found = matcher.known[position].segments
  if best_fit(matcher.known, path) is some(best) { ties_are_equal(found, best.segments, path) }
}

proof fn ties_are_equal(one: [Segment], other: [Segment], path: [Text]) {
  require fits(one, path), fits(other, path), is_as_specific(one, other), is_as_specific(other, one)
  claim one == other
  decreases path.size

  if path.size > 0 { ties_are_equal(one[1..], other[1..], path[1..]) }
}
