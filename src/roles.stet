// Each account has one role, which is saved as its rank (`user.role`). An export that takes `Staff`
// in place of `User` is for the quality lead alone.

// The gap is for roles that are added later, since a saved rank can't change its meaning.
pub table Role | rank: Int | label: Str {
  trainer      | 0         | "Trainer"
  lead         | 5         | "Quality lead"
}

pub fn is_lead(rank: Int) -> Bool { rank >= Role.lead.rank }

pub fn with_rank(rank: Int) -> Role {
  if is_lead(rank) { :lead } else { :trainer }
}

claim every role: Role { is_lead(role.rank) == (role is :lead) }
