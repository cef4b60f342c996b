// Reads from a plan how much of each meal's need is met.
import ../share/amounts { Quantity }
import ./allocation { Share, Supply }
import ./definitions { is_pledged }
import ./plan { Plan }

// How much of one meal's need is met, and from where. The last three add up to the first.
pub data Cover { needed: Quantity, in_store: Quantity = 0, pledged: Quantity = 0, short: Quantity }

pub fn Cover.add(edit self, other: Cover) {
  @needed += other.needed
  @in_store += other.in_store
  @pledged += other.pledged
  @short += other.short
}

// What one meal is given of the pledges, or of what's in the store.
spec fn given_from(supplies: [Supply], shares: [Share], demand: Int, is_pledge: Bool) -> Int {
  shares.sum(share => {
    is_of_kind = supplies.get(share.supply) is some(supply) and is_pledged(supply) == is_pledge
    if share.demand == demand and is_of_kind { share.amount.units } else { 0 }
  })
}

// Returns a Cover for each demand.
pub fn covers_of(shared: Plan) -> List<Cover> {
  claim result.size == shared.demands.size
  claim every d, cover in result {
    cover.needed == shared.demands[d].amount
      and cover.short == shared.allocation.short[d]
      and cover.in_store.units == given_from(shared.supplies, shared.allocation.shares, d, false)
      and cover.pledged.units == given_from(shared.supplies, shared.allocation.shares, d, true)
  }

  claim every cover in result { cover.in_store + cover.pledged + cover.short == cover.needed }

  var covers = List.filled_by(shared.demands.size, d => Cover {
    needed: shared.demands[d].amount,
    short: shared.allocation.short[d],
  })

  for share in shared.allocation.shares {
    edit cover = covers[share.demand]
    if shared.supplies[share.supply].is_pledge() {
      cover.pledged += share.amount
    } else {
      cover.in_store += share.amount
    }
  }

  covers
}
