// What the proofs know about a chain of claims, in which each link names the event that the one
// before it led to.
import ./claims { Claim }

// The event that the claims at these positions lead to from `start`, or none if they don't join up.
pub spec fn end_of(claims: [Claim], start: Size, chain: [Size]) -> Size? {
  last = chain.last() else return start
  from = end_of(claims, start, chain[..chain.size - 1]) else return none
  across(claims, from, last)
}

// The event that one link leads to.
pub spec fn across(claims: [Claim], from: Size, position: Size) -> Size? {
  entry = claims.get(position) else return none
  if from == entry.anchor { entry.event } else if from == entry.event { entry.anchor } else { none }
}

// A chain can be cut anywhere, and its second part leads on from where its first ends.
pub proof fn can_cut(claims: [Claim], start: Size, chain: [Size], cut: Int) {
  require 0 <= cut <= chain.size

  claim if end_of(claims, start, chain[..cut]) is some(middle) {
    end_of(claims, start, chain) == end_of(claims, middle, chain[cut..])
  } else {
    end_of(claims, start, chain) is none
  }

  if cut < chain.size { can_cut(claims, start, chain[..chain.size - 1], cut) }
}

// A chain can be followed backward.
pub proof fn can_reverse(claims: [Claim], start: Size, chain: [Size], end: Size) {
  require end_of(claims, start, chain) == end

  claim end_of(claims, end, chain.reversed()) == start

  if chain.size > 0 and end_of(claims, start, chain[..chain.size - 1]) is some(from) {
    can_reverse(claims, start, chain[..chain.size - 1], from)
    can_cut(claims, end, chain.reversed(), 1)
  }
}
