// What the search in `number_books` keeps true, and how it builds its chains.
part of books

proof fn chain_shows(mentions: [Mention], chain: Chain, from: Int, to: Int) {
  require is_chain(mentions, chain.steps, from, to)
  claim is_chained(mentions, from, to)
}

proof fn chain_starts(mentions: [Mention], at: Int) {
  require 0 <= at < mentions.size
  claim is_chained(mentions, at, at)

  chain_shows(mentions, Chain { steps: [at] }, at, at)
}

proof fn chain_grows(mentions: [Mention], from: Int, to: Int, next: Int) {
  require 0 <= to < mentions.size, 0 <= next < mentions.size
  require is_chained(mentions, from, to), share_a_mark(mentions[to].marks, mentions[next].marks)

  claim is_chained(mentions, from, next)
  prove every chain: Chain {
    if is_chain(mentions, chain.steps, from, to) { is_chained(mentions, from, next) }
  } by {
    chain_shows(mentions, Chain { steps: chain.steps + [next] }, from, next)
  }
}

// Each mark in the index lists just the mentions that have it.
spec fn lists_mentions(index: Map<Mark, List<Size>>, mentions: [Mention]) -> Bool {
  every mark, listed in index {
    (every i in listed { i < mentions.size and mentions[i].marks.has(mark) })
      and every i, mention in mentions {
        if mention.marks.has(mark) { listed.has(i) }
      }
  }
}

// A mark has left `unvisited` once any of its mentions has a number. Whatever shares a mark with a
// numbered mention has the same number, or is waiting for it.
spec fn is_followed(
  mentions: [Mention],
  unvisited: Map<Mark, List<Size>>,
  numbers: [Size?],
  waiting: [Size],
  first: Int,
) -> Bool {
  numbers.size == mentions.size
    and (every at, mention in mentions {
      every mark in mention.marks {
        if unvisited.has(mark) {
          numbers[at] is none
        } else {
          numbers[at] is not none or waiting.has(at)
        }
      }
    })
    and (every i, one in mentions {
      every j, other in mentions {
        if share_a_mark(one.marks, other.marks) and numbers[i] is some(number) {
          numbers[j] == number or (number == first and numbers[j] is none and waiting.has(j))
        }
      }
    })
}
