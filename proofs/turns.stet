// Describes the loop of `advance_all` for the prover.
part of planning

// The inlets from `first` on have had their turns, and this is the appeal that they send upstream.
spec fn Round.is_planned_from(self, first: Int, after: [Gate], appeal: Appeal?) -> Bool {
  (every at in first..after.size {
    @keeps_the_rules(at, after[at])
      and identical(after[at], @turn_of(at).0)
      and if @needs_help(at) { @is_heard(at, first, after, appeal) }
  })
    and appeal == (if first < after.size { @turn_of(first).1 } else { none })
    and if appeal is some(heard) { @is_worth_helping(heard.bottleneck, first) }
}

// An inlet's call for help has either been answered, or is still on its way upstream.
spec fn Round.is_heard(self, inlet: Int, first: Int, after: [Gate], appeal: Appeal?) -> Bool {
  (if @are_passed_by(first, inlet) { appeal?.needs_another == true })
    and every helper in first..inlet {
      if @is_nearest_helper(helper, inlet) { after[helper].plan.recruited_for is not none }
    }
}
