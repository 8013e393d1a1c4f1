import ./fixtures { span }

fn candidate(rank: Size, sound: [(Int, Int)]) -> Candidate {
  Candidate { rank, sound: sound.map(((from, to)) => span(from, to)) }
}

fn plan_of(candidates: [Candidate]) -> Text {
  choose(candidates).map(part => "{part.span.from}-{part.span.to}:{part.source}").join(" ")
}

expect plan_of([]) == ""

test "a worse source fills a dropout, and a gap stays empty" {
  expect plan_of([candidate(0, [(0, 100), (150, 300), (400, 500)]), candidate(1, [(0, 300)])])
    == "0-100:0 100-150:1 150-300:0 400-500:0"
}

test "a better source that returns for a minute or less isn't switched to" {
  steady = candidate(1, [(0, 500)])
  expect plan_of([candidate(0, [(100, 160)]), steady]) == "0-500:1"
  expect plan_of([candidate(0, [(100, 161)]), steady]) == "0-100:1 100-161:0 161-500:1"
}

test "of two equal sources, the one that lasts is used throughout" {
  expect plan_of([candidate(0, [(0, 400)]), candidate(0, [(0, 500)])]) == "0-500:1"
}

// The model works in blocks of 20 seconds, and tries every plan.
type Rank = Int where 0 <= it <= 3
data Offer { rank: Rank, blocks: [Bool; 6] }

fn least_cost(offers: [Offer; 3], block: Int, in_use: Int?) -> Int {
  if block == 6 { return 0 }
  var totals = List<Int>()
  for source, offer in offers {
    if not offer.blocks[block] { continue }
    change = if in_use is none or in_use == source { 0 } else { 30 }
    totals.push(20 * offer.rank + change + least_cost(offers, block + 1, source))
  }

  totals.min() else least_cost(offers, block + 1, in_use)
}

test "each second has one sound source if there is any, and no plan is cheaper" (
  offers: [Offer; 3],
) {
  stretches = choose(offers.map(offer => {
    blocks = [0, 1, 2, 3, 4, 5].filter(block => offer.blocks[block])
    candidate(offer.rank, blocks.map(block => (20 * block, 20 * block + 20)))
  }))

  for second in 0..120 {
    suppliers = stretches.filter(part => part.span.from <= second < part.span.to)
    expect suppliers.size == if offers.any(offer => offer.blocks[second / 20]) { 1 } else { 0 }
    expect suppliers.all(part => offers[part.source].blocks[second / 20])
  }

  var cost = 0
  for i, part in stretches {
    cost += offers[part.source].rank * (part.span.to - part.span.from)
    if i > 0 and stretches[i - 1].source != part.source { cost += 30 }
  }

  expect cost == least_cost(offers, 0, none)
}
