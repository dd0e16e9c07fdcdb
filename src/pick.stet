// The link that the editor has picked in a contradiction's chain, which is the claim that x
// retracts.

pub table Loss | reason: Str {
  claim_gone   | "has been reworded or removed"
  left_chain   | "has left the chain"
}

// While a `link` is picked, the chain has the focus. If a change takes the link away, it's `lost`,
// so that x can't fall on whatever has come in its place.
pub type State = nothing | link(place: Size, row: Size) | lost(Loss)

pub type Pick {
  pub readonly state: State = :nothing,
  // Only a view can move the focus, so a loss asks it to, until the focus has left the chain.
  pub readonly must_leave_chain: Bool = false,
}

pub fn Pick.new() -> Pick { Pick {} }

// Picks the claim at this place, which is on this row of the chain.
pub fn Pick.choose(edit self, place: Size, row: Size) { @state = :link(place, row) }

// The focus has left the chain. A loss still stands, as the focus leaves by itself after one.
pub fn Pick.release(edit self) {
  if @state is :link(_, _) { @state = :nothing }
  @must_leave_chain = false
}

pub fn Pick.lose(edit self, loss: Loss) {
  @state = :lost(loss)
  @must_leave_chain = true
}

// Once the editor has gone on to something else, x is no longer meant for the link that was lost.
pub fn Pick.forget_loss(edit self) {
  if @state is :lost(_) { @state = :nothing }
}
