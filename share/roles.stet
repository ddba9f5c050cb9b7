// Each account has one role, which is saved as its rank (`user.role`). The gap in the ranks is for
// roles that are added later, since a saved rank can't change its meaning.

pub table Role | rank: Int | label: Str {
  student      | 0         | "Student"
  examiner     | 1         | "Examiner"
  chief        | 5         | "Chief examiner"
}

pub fn with_rank(rank: Int) -> Role {
  if rank >= Role.chief.rank { return :chief }
  if rank >= Role.examiner.rank { :examiner } else { :student }
}
