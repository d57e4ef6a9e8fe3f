// Finds chains: key words that two posts have in the same order, and close together.
import ./key_words { KeyWords }
import ./words { Span }

const min_words = 8

// From one word of a chain to the next, with ten others between them.
const max_step = 11

// Where each of its words is, in two posts.
pub data Chain { left: List<Size>, right: List<Size> }

pub fn Chain.size(self) -> Size { @left.size }

// Returns the run from the first of a chain's words in one post to the last.
pub fn stretch(places: [Size]) -> Span {
  require places.size > 0

  Span { start: places[0], end: places[places.size - 1] + 1 }
}

// Returns where a run of the left post has key words of both. It leaves out any group of them
// that's too small to hold a chain, which for unrelated posts is nearly all.
fn candidates(left: KeyWords, run: Span, right: KeyWords) -> List<Size> {
  var found = List<Size>(), group_start: Size = 0
  for at in run.start..run.end {
    if not (right.has(left.words[at]) and left.has(left.words[at])) { continue }
    if found.size > group_start and at > found[found.size - 1] + max_step {
      if found.size - group_start < min_words { found.truncate(group_start) }
      group_start = found.size
    }

    found.push(at)
  }

  if found.size - group_start < min_words { found.truncate(group_start) }
  found
}

// One key word in both posts, and the most words that a chain could have from there on.
data Link { left: Size, right: Size, length: u32 }

fn Link.leads_to(self, next: Link) -> Bool {
  @left < next.left <= @left + max_step and @right < next.right <= @right + max_step
}

// Only the last `window` words of the left post affect a link, so they take turns at that many
// cells for each word of the right one. The links that one leads to are then in a single slice.
const window = max_step + 1

fn cell(left: Size, right: Size) -> Size { right * window + left % window }

// Returns the links of the candidates, from the last of those to the first.
simd fn links_in(left: KeyWords, run: Span, right: KeyWords) -> List<Link> {
  shared = candidates(left, run, right)
  if shared.is_empty() { return [] }

  var links = List<Link>(), expired: Size = 0
  var lengths = List.filled((right.words.size + window) * window, u32(0))
  for at in reverse shared {
    while links.get(expired) is some(link) and link.left > at + max_step {
      lengths[cell(link.left, link.right)] = 0
      expired += 1
    }

    // The places rise, so none of them sees the cell of another.
    for place in right.places[left.words[at]] {
      var longest: u32 = 0
      for length in lengths[cell(0, place + 1)..][..max_step * window] {
        longest = max(longest, length)
      }

      lengths[cell(at, place)] = longest + 1
      links.push(Link { left: at, right: place, length: longest + 1 })
    }
  }

  links
}

// Returns the links that could be each word of the best chain. A step's links share one word of the
// left post. They're all kept, since any of them may be the one that leads to the earliest next
// word.
fn earliest_steps(links: [Link], size: Size) -> List<List<Link>> {
  var steps = List.filled(size, List<Link>())
  for link in reverse links {
    if steps[size - 1].first() is some(last) and last.left < link.left { break }
    step = size - link.length
    if steps[step].first() is some(taken) and taken.left != link.left { continue }
    if step == 0 or steps[step - 1].any(before => before.leads_to(link)) { steps[step].push(link) }
  }

  steps
}

// Returns the chain with the most words. Of equal ones, it's the earliest in the left post, and
// then in the right one.
fn best_of(links: [Link]) -> Chain? {
  size = Size((try links.max_by(link => link.length)).length)
  if size < min_words { return none }

  // Where two ways through the steps cross, their earlier halves make a third. So the way that's
  // earliest from its end is also the earliest from its start.
  var path = List<Link>()
  for step in reverse earliest_steps(links, size) {
    link =
      step.last_where(each => if path.last() is some(next) { each.leads_to(next) } else { true })
    path.push(link else panic("each step was reached from the one before"))
  }

  path.reverse()
  Chain { left: path.map(link => link.left), right: path.map(link => link.right) }
}

// Returns the best chain between a run of the left post and all of the right one.
pub fn best(left: KeyWords, run: Span, right: KeyWords) -> Chain? {
  best_of(links_in(left, run, right))
}

// Takes the best chain in a run, and then does the same before it and after it. Returns them in the
// left post's order.
pub fn all_in(left: KeyWords, run: Span, right: KeyWords) -> List<Chain> {
  var found = List<Chain>(), links = links_in(left, run, right), start = run.start
  while best_of(links) is some(chain) {
    // A link's length depends only on what follows it, so those after the chain are still right.
    taken = stretch(chain.left)
    found.append(all_in(left, Span { start, end: taken.start }, right))
    found.push(chain)
    links.truncate(links.partition_point(link => link.left >= taken.end))
    start = taken.end
  }

  found
}
