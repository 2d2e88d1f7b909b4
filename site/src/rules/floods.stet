// Each flood is stronger than the last. A case that's too light for one loses a silk anchor.

pub const anchor_count = 3
const first_demand = 6

// `gap` is the wait between floods. It's in milliseconds if the water is timed, and in cases if
// not.
pub table Water | title: Str | is_timed: Bool | gap: Int {
  pool          | "Pool"     | false          | 2
  brook         | "Brook"    | true           | 60_000
  torrent       | "Torrent"  | true           | 30_000
}

pub type Verdict = held | torn

pub data Floods {
  water: Water,
  wait: Int,
  // The weight that the next flood demands.
  demand: Int = first_demand,
  anchors: Int = anchor_count,
}

pub fn Floods.new(water: Water) -> Floods { Floods { water, wait: water.gap } }

// Brings the next flood nearer. If it arrives, this returns how a case of `weight` fared.
pub fn Floods.approach(edit self, amount: Int, weight: Int) -> Verdict? {
  claim (result is none) == (amount < old @wait)
  claim (result == :torn) == (amount >= old @wait and weight < old @demand)
  claim @anchors == old @anchors - (if result == :torn { 1 } else { 0 })
  claim @demand == old @demand + (if result is none { 0 } else { 1 })

  @wait -= amount
  if @wait > 0 { return none }

  verdict: Verdict = if weight >= @demand { :held } else { :torn }
  if verdict == :torn { @anchors -= 1 }
  @demand += 1
  @wait = @water.gap
  verdict
}

// From 0 just after a flood to 1 as the next one arrives.
pub fn Floods.nearness(self) -> F64 { 1.0 - F64(@wait) / F64(@water.gap) }
