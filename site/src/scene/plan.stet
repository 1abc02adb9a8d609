// Everything that the scene should show, once it has stopped moving.
import ../rules/axis { Axis }
import ../rules/score { Cutoff }
import ./layout { Layout }
import ./lineup { Lineup }
import ./piles { Pile }

pub data Plan {
  layout: Layout,
  axis: Axis,
  cutoff: Cutoff,
  lineup: Lineup,
  piles: List<Pile>,
  is_separated: Bool,
}

pub fn Plan.x_of(self, value: Cutoff) -> F64 { @layout.x_at(@axis.fraction(value)) }
