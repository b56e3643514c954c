// The color of each circle, as a number for a `data-color` attribute.
import ../rules/party { CircleId, Household }

const color_count = 8

pub fn circle_color(circle: CircleId) -> Int { Int(circle).floor_mod(color_count) + 1 }

// A person is drawn as one dot, in their first circle's color, with a ring in their last one's.
pub data DotColors { core: Int, ring: Int }

// Someone who's in no circle, such as a coworker's child, takes their household's color.
pub fn dot_colors(household: Household, position: Int) -> DotColors {
  own = household.members[position].circles.map(circle_color)
  shared = household.members.flat_map(member => member.circles.map(circle_color)).first() else 0
  DotColors { core: own.first() else shared, ring: own.last() else shared }
}
