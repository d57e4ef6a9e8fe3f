part of chains

spec fn is_shared(left: KeyWords, run: Span, right: KeyWords, at: Int) -> Bool {
  run.start <= at < min(run.end, left.words.size) and left.has_at(at) and right.has(left.words[at])
}

// Says all that the left post alone shows of a chain.
spec fn could_chain(left: KeyWords, run: Span, right: KeyWords, places: [Size]) -> Bool {
  places.size >= 8 and are_close(places) and every at in places { is_shared(left, run, right, at) }
}

// Says that no chain can step from before `start` to the group that begins there.
spec fn starts_group(found: [Size], start: Int) -> Bool {
  (start == 0 and found.size == 0)
    or (0 <= start < found.size
      and every earlier in 0..start { found[earlier] + 11 < found[start] })
}

// Says that a chain's words before `end` have been found, and count toward the last group's size if
// they're in it.
spec fn keeps(found: [Size], start: Int, places: [Size], end: Int) -> Bool {
  every number, at in places {
    if at < end {
      found.has(at)
        and 0 <= start < found.size
        and (at < found[start] or number < found.size - start)
    }
  }
}

// Says that they'd all be left if the last group were dropped for being too small.
spec fn survives(found: [Size], start: Int, places: [Size], end: Int) -> Bool {
  0 <= start <= found.size and every at in places {
    at >= end or found.size - start >= 8 or found[..start].has(at)
  }
}

proof fn group_grows(found: [Size], start: Int, places: [Size], at: Size) {
  require are_close(places), rises(found), every each in found { each < at }
  require starts_group(found, start), keeps(found, start, places, at)
  claim keeps(found + [at], start, places, at + 1)
}

// A chain that has a word in a finished group also ends there, so that group has eight words.
proof fn group_ends(found: [Size], start: Int, places: [Size], end: Int) {
  require places.size >= 8, are_close(places), rises(found)
  require starts_group(found, start), keeps(found, start, places, end)
  require places[places.size - 1] < end or every each in found { each + 11 < end }
  claim survives(found, start, places, end)
}

proof fn new_group(found: [Size], start: Int, kept: Int, places: [Size], at: Size) {
  require are_close(places), every each in found { each + 11 < at }
  require keeps(found, start, places, at), survives(found, start, places, at)
  require kept == if found.size - start < 8 { start } else { found.size }
  claim keeps(found[..kept] + [at], kept, places, at + 1)
}

spec fn Link.is_in(self, left: KeyWords, run: Span, right: KeyWords) -> Bool {
  run.start <= @left < run.end and is_pair(left, @left, right, @right)
}

spec fn has_link(links: [Link], at: Int, place: Int) -> Bool {
  any link in links { link.left == at and link.right == place }
}

spec fn has_row(links: [Link], left: KeyWords, at: Int, right: KeyWords) -> Bool {
  every place in 0..right.words.size {
    if is_pair(left, at, right, place) { has_link(links, at, place) }
  }
}

// Says that each link is longer than all that it leads to.
spec fn are_ranked(links: [Link]) -> Bool {
  every link in links {
    link.length > 0 and every next in links {
      if link.leads_to(next) { link.length > next.length }
    }
  }
}

// Says that each link that's within a step of `at` still has its cell.
spec fn are_in_cells(links: [Link], lengths: [u32], at: Int) -> Bool {
  every link in links {
    if link.left <= at + 11 {
      lengths.get(link.right * 12 + link.left % 12) is some(length) and length >= link.length
    }
  }
}

spec fn are_held(links: [Link], expired: Int, lengths: [u32], at: Int) -> Bool {
  are_in_cells(links, lengths, at) and every number, link in links {
    at <= link.left
      and (number < expired) == (link.left > at + 11)
      and every earlier in 0..number { links[earlier].left >= link.left }
  }
}

proof fn lengths_cover(links: [Link], chain: Chain, from: Int) {
  require are_ranked(links), are_close(chain.left), are_close(chain.right)
  require 0 <= from < chain.left.size, chain.left.size == chain.right.size
  require every number, at in chain.left { has_link(links, at, chain.right[number]) }
  decreases chain.left.size - from
  claim any link in links {
    link.left == chain.left[from]
      and link.right == chain.right[from]
      and link.length >= chain.left.size - from
  }

  if from + 1 < chain.left.size { lengths_cover(links, chain, from + 1) }
}

spec fn is_made_of(chain: Chain, links: [Link]) -> Bool {
  chain.left.size == chain.right.size
    and chain.left.size >= 8
    and are_close(chain.left)
    and are_close(chain.right)
    and every number, at in chain.left { has_link(links, at, chain.right[number]) }
}
