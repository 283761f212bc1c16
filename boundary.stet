// A boundary between two categories, as a committee gives it.

import ./criterion { Amount }

// The lower edge of a category.
pub data Boundary {
  // The category that lies just above this boundary.
  category: Text,
  // A reference score for each criterion, in the order of the criteria.
  profile: List<Amount>,
  // In the item's vote at this boundary, each of these takes the place of its criterion's veto gap.
  veto_gaps: List<VetoGap> = [],
}

// A boundary's own veto gap for the criterion with this name. Like a criterion's, it has to be
// larger than the margin, and can't be below the preference gap.
pub data VetoGap { criterion: Text, gap: Amount }
