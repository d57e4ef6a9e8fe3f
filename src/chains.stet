// Finds chains: key words that two posts have in the same order, and close together.
part proofs/chains

import ./key_words { KeyWords, rises }
import ./words { Span }

const min_words = 8

// From one word of a chain to the next, with ten others between them.
const max_step = 11

// Where each of its words is, in two posts.
pub data Chain { left: List<Size>, right: List<Size> }

pub fn Chain.size(self) -> Size { @left.size }

spec fn is_pair(left: KeyWords, at: Int, right: KeyWords, place: Int) -> Bool {
  0 <= at < left.words.size
    and 0 <= place < right.words.size
    and left.words[at] == right.words[place]
    and left.has_at(at)
    and right.has_at(place)
}

spec fn are_close(places: [Size]) -> Bool {
  every at in 1..places.size { 0 <= places[at] - places[at - 1] - 1 <= 10 }
}

pub spec fn is_chain(left: KeyWords, right: KeyWords, chain: Chain) -> Bool {
  chain.left.size == chain.right.size
    and chain.left.size >= 8
    and are_close(chain.left)
    and are_close(chain.right)
    and every number, at in chain.left { is_pair(left, at, right, chain.right[number]) }
}

pub spec fn Chain.is_within(self, run: Span) -> Bool {
  every at in @left { run.start <= at < run.end }
}

// Says that `found` is a chain in the run with as many words as any, or none if there's none.
pub spec fn is_longest(found: Chain?, left: KeyWords, run: Span, right: KeyWords) -> Bool {
  (if found is some(chain) { is_chain(left, right, chain) and chain.is_within(run) } else { true })
    and every other: Chain {
      if is_chain(left, right, other) and other.is_within(run) {
        other.left.size <= (found?.left.size else 0)
      }
    }
}

// Returns the run from the first of a chain's words in one post to the last.
pub fn stretch(places: [Size]) -> Span {
  require places.size > 0

  Span { start: places[0], end: places[places.size - 1] + 1 }
}

// Returns where a run of the left post has key words of both. It leaves out any group of them
// that's too small to hold a chain, which for unrelated posts is nearly all.
fn candidates(left: KeyWords, run: Span, right: KeyWords) -> List<Size> {
  claim every at in result { is_shared(left, run, right, at) }
  claim rises(result)
  claim every places: List<Size> {
    if could_chain(left, run, right, places) {
      every at in places { result.has(at) }
    }
  }

  var found = List<Size>(), group_start: Size = 0
  for at in run.start..run.end {
    invariant rises(found)
      and every each in found { each < at and is_shared(left, run, right, each) }
    invariant every places: List<Size> {
      if could_chain(left, run, right, places) { keeps(found, group_start, places, at) }
    }

    if not (right.has(left.words[at]) and left.has_at(at)) { continue }
    spec before = found
    spec before_start = group_start
    if found.size > group_start and at > found[found.size - 1] + max_step {
      if found.size - group_start < min_words { found.truncate(group_start) }
      group_start = found.size
    }

    found.push(at)
    prove every places: List<Size> {
      if could_chain(left, run, right, places) { keeps(found, group_start, places, at + 1) }
    } by {
      if group_start == before_start and found.size == before.size + 1 {
        group_grows(before, before_start, places, at)
      } else {
        group_ends(before, before_start, places, at)
        new_group(before, before_start, group_start, places, at)
      }
    }
  }

  prove every places: List<Size> {
    if could_chain(left, run, right, places) { survives(found, group_start, places, run.end) }
  }

  if found.size - group_start < min_words { found.truncate(group_start) }
  found
}

// One key word in both posts, and the most words that a chain could have from there on.
data Link { left: Size, right: Size, length: u32 }

fn Link.leads_to(self, next: Link) -> Bool {
  @left < next.left <= @left + max_step and @right < next.right <= @right + max_step
}

// Only the last `window` words of the left post affect a link, so they take turns at that many
// cells for each word of the right one. The links that one leads to are then in a single slice.
const window = max_step + 1

fn cell(left: Size, right: Size) -> Size { right * window + left % window }

inline fn longest_after(lengths: [u32], place: Size) -> u32 {
  claim every at, length in lengths {
    if (place + 1) * window <= at < (place + window) * window { length <= result }
  }

  var longest: u32 = 0
  for length in lengths[cell(0, place + 1)..][..max_step * window] {
    longest = max(longest, length)
  }

  longest
}

// Returns the links of the candidates, from the last of those to the first.
simd fn links_in(left: KeyWords, run: Span, right: KeyWords) -> List<Link> {
  claim every link in result { link.is_in(left, run, right) }
  claim every chain: Chain {
    if is_chain(left, right, chain) and chain.is_within(run) {
      any link in result { link.length >= chain.left.size }
    }
  }

  shared = candidates(left, run, right)
  prove every chain: Chain {
    if is_chain(left, right, chain) and chain.is_within(run) {
      could_chain(left, run, right, chain.left) and shared.has(chain.left[0])
    }
  }

  if shared.is_empty() { return [] }

  var links = List<Link>(), expired: Size = 0
  var lengths = List.filled((right.words.size + window) * window, u32(0))
  for row, at in reverse shared {
    // This is why no chain has more words than the length of its first link.
    invariant are_ranked(links)
    invariant if row < shared.size {
      are_held(links, expired, lengths, shared[row])
    } else {
      links.is_empty()
    }

    invariant every done in row..shared.size { has_row(links, left, shared[done], right) }

    while links.get(expired) is some(link) and link.left > at + max_step {
      invariant are_in_cells(links, lengths, at)
      invariant every each in links[..expired] { each.left > at + max_step }

      lengths[cell(link.left, link.right)] = 0
      expired += 1
    }

    // The places rise, so none of them sees the cell of another.
    places = right.places[left.words[at]]
    for number, place in places {
      invariant every link in links { link.is_in(left, run, right) }
      invariant are_ranked(links) and are_held(links, expired, lengths, at)
      invariant every done in row + 1..shared.size { has_row(links, left, shared[done], right) }
      invariant every link in links { link.left > at or places[..number].has(link.right) }
      invariant every done in places[..number] { has_link(links, at, done) }

      length = longest_after(lengths, place) + 1
      lengths[cell(at, place)] = length
      links.push(Link { left: at, right: place, length })
    }
  }

  prove every chain: Chain {
    if is_chain(left, right, chain) and chain.is_within(run) {
      any link in links { link.length >= chain.left.size }
    }
  } by {
    lengths_cover(links, chain, 0)
  }

  links
}

// Returns the links that could be each word of the best chain. A step's links share one word of the
// left post. They're all kept, since any of them may be the one that leads to the earliest next
// word.
fn earliest_steps(links: [Link], size: Size) -> List<List<Link>> {
  claim result.size == size
  claim every step in result {
    every link in step { links.has(link) }
  }

  var steps = List.filled(size, List<Link>())
  for link in reverse links {
    if steps[size - 1].first() is some(last) and last.left < link.left { break }
    step = size - link.length
    if steps[step].first() is some(taken) and taken.left != link.left { continue }
    if step == 0 or steps[step - 1].any(before => before.leads_to(link)) { steps[step].push(link) }
  }

  steps
}

// Returns the chain with the most words. Of equal ones, it's the earliest in the left post, and
// then in the right one.
fn best_of(links: [Link]) -> Chain? {
  claim if result is some(chain) { is_made_of(chain, links) }
  claim every link in links { link.length <= (result?.left.size else 7) }

  size = Size((try links.max_by(link => link.length)).length)
  if size < min_words { return none }

  // Where two ways through the steps cross, their earlier halves make a third. So the way that's
  // earliest from its end is also the earliest from its start.
  var path = List<Link>()
  for step in reverse earliest_steps(links, size) {
    link =
      step.last_where(each => if path.last() is some(next) { each.leads_to(next) } else { true })
    path.push(link else panic("each step was reached from the one before"))
  }

  path.reverse()
  Chain { left: path.map(link => link.left), right: path.map(link => link.right) }
}

// Returns the best chain between a run of the left post and all of the right one.
pub fn best(left: KeyWords, run: Span, right: KeyWords) -> Chain? {
  claim is_longest(result, left, run, right)

  best_of(links_in(left, run, right))
}

// Takes the best chain in a run, and then does the same before it and after it. Returns them in the
// left post's order.
pub fn all_in(left: KeyWords, run: Span, right: KeyWords) -> List<Chain> {
  claim every chain in result { is_chain(left, right, chain) }
  claim every chain: Chain {
    if is_chain(left, right, chain) and chain.is_within(run) {
      any each in result { each.left.size >= chain.left.size }
    }
  }

  var found = List<Chain>(), links = links_in(left, run, right), start = run.start
  spec all_links = links
  while best_of(links) is some(chain) {
    invariant every link in links { link.is_in(left, run, right) }
    invariant links == all_links or any each in found {
      every link in all_links { link.length <= each.left.size }
    }

    // A link's length depends only on what follows it, so those after the chain are still right.
    taken = stretch(chain.left)
    found.append(all_in(left, Span { start, end: taken.start }, right))
    found.push(chain)
    links.truncate(links.partition_point(link => link.left >= taken.end))
    start = taken.end
  }

  found
}
