part of steering

// Why no other way of settling ties would cost less, and nor would refilling a holding with no
// weight.
//
// Wherever a rival puts a unit instead, it does no more for the limits or the bands there. So its
// transfers can't come to less.
proof fn Workings.no_rival_costs_less(self) {
  require @line_up(), @are_direct_if_full(), @proposal.serves_furthest_first(@holdings, @rate)
  require rebalancing.beats_rivals(@midway, @full_units)
  claim if @proposal.leaves_nothing_out() {
    @proposal.settles_ties_best(@holdings, @amount, @rate)
      and @proposal.gains_nothing_by_refilling(@holdings, @amount)
  }

  prove every rival: List<Units> {
    every other: List<Units> {
      if @proposal.leaves_nothing_out()
          and @have_rival(rival)
          and is_reachable(@holdings, @amount, other) {
        @proposal.cost() <= @proposal.cost_between(rival, other)
      }
    }
  } by {
    @same_measures(other)
    @order_favors_the_bands(rival)
  }
}

spec fn Workings.have_rival(self, rival: [Units]) -> Bool {
  @proposal.could_adjust_to(@holdings, @amount, @rate, rival)
    or @proposal.could_refill_to(@holdings, @amount, rival)
}

proof fn Workings.order_favors_the_bands(self, rival: [Units]) {
  require @line_up(), @proposal.serves_furthest_first(@holdings, @rate), @have_rival(rival)
  claim rebalancing.gains_nothing(@midway, rival)
}
