// A plan together with its review, which takes too long to work out for every frame.
import ./plan { Plan }
import ./review { Review, is_clear }

pub type Sheet { pub readonly plan: Plan, pub readonly reviews: List<Review> }
  // The flags are never left over from an earlier version of the plan.
  claim identical(@reviews, review.review(@plan))
  claim review.flags_joints(@reviews, @plan)

pub fn Sheet.new(take plan: Plan) -> Sheet { Sheet { reviews: review.review(plan), plan } }

pub fn Sheet.has_trouble(self) -> Bool {
  claim result == any found in @reviews { not is_clear(found) }

  @reviews.any(found => found.has_trouble())
}
