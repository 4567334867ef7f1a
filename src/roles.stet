// Each account has one role, which is saved as its rank (`user.role`). An export that takes `Staff`
// in place of `User` is for controllers alone.

pub table Role | title: Str {
  visitor      | "Visitor"
  attendant    | "Attendant"
  controller   | "Controller"
}

// The gaps are for roles that are added later, since a saved rank can't change its meaning.
pub table Role.rank(self) -> Int {
  :visitor    => 0
  :attendant  => 2
  :controller => 5
}

pub fn with_rank(rank: Int) -> Role {
  if rank >= Role.controller.rank() { return :controller }
  if rank >= Role.attendant.rank() { :attendant } else { :visitor }
}

// The rules compare ranks, so they'd let the wrong people in if these were out of order.
pub proof fn ranks_are_in_order(role: Role) {
  claim Role.visitor.rank() < Role.attendant.rank() < Role.controller.rank()
  claim with_rank(role.rank()) == role
}
