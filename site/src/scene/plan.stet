// Everything that the scene should show, once it has stopped moving.
import ../rules/axis { Axis }
import ../rules/score { Cutoff }
import ./layout { Layout }
import ./lineup { Lineup }
import ./piles { Pile, are_washed_from, arrange }

pub type Plan {
  pub readonly layout: Layout,
  pub readonly axis: Axis,
  pub readonly cutoff: Cutoff,
  pub readonly lineup: Lineup,
  pub readonly piles: List<Pile>,
  pub readonly is_separated: Bool,
}
  // The piles can't be for another gate, or for other pebbles, than the ones in the sluice.
  claim are_washed_from(@piles, @lineup, @cutoff)

pub fn Plan.new(
  take lineup: Lineup,
  axis: Axis,
  cutoff: Cutoff,
  layout: Layout,
  is_separated: Bool,
) -> Plan {
  claim result.cutoff == cutoff and result.lineup.pebbles() == lineup.pebbles()
  claim result.is_separated == is_separated

  piles = arrange(lineup, cutoff, layout, is_separated)
  Plan { layout, axis, cutoff, lineup, piles, is_separated }
}

pub fn Plan.x_of(self, value: Cutoff) -> F64 { @layout.x_at(@axis.fraction(value)) }
