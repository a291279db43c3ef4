// The chains of holdings that connect a named party to an entity on its map.
import graph { Network }
import ./ownership { Holding }
import ./party_map { PartyMap, Tie }

pub type Paths { holdings: List<Holding>, network: Network, costs: List<u32> }

pub fn Paths.new(map: PartyMap) -> Paths {
  edges = map.holdings.map(holding => (Int(holding.owner), Int(holding.company)))
  network = Network.from_edges(map.entities.size, edges) else panic("holdings are between entities")
  Paths { holdings: map.holdings, network, costs: map.holdings.map(cost_of) }
}

// Logarithms add where shares multiply, so the cheapest chain is the strongest. Floats only choose
// which chain to show, and never decide a stake.
fn cost_of(holding: Holding) -> u32 {
  weakness = -holding.share.approximate().ln() * 1_000_000.0
  1 + u32(weakness.to_int(0, 100_000_000) else panic("a share is from 2^-64 to 1"))
}

// Returns the holdings from the tie's party up to the holder that it goes through, and from there
// down to the entity. Where several chains add up to the stake, this is the strongest, to
// within the rounding of `cost_of`.
pub fn Paths.connecting(self, entity: Size, tie: Tie) -> List<Holding> {
  @chain(tie.through, tie.party).reversed() + @chain(tie.through, entity)
}

fn Paths.chain(self, holder: Size, company: Size) -> List<Holding> {
  path = @network.shortest_path(holder, company, @costs) else panic("a stake comes from a chain")
  path.edges.map(edge => @holdings[edge])
}
