// Why a move adds just its points to one score.
part of game

proof fn heights_add_up(
  joints: [Joint],
  before: [Seat?; joint_count],
  after: [Seat?; joint_count],
  mover: Seat,
  seat: Seat,
) {
  require every joint in joints {
    after[joint] == before[joint] or (before[joint] is none and after[joint] == mover)
  }

  spec gained = height_of(joints.filter(joint => after[joint] != before[joint]))
  claim height_of(joints.filter(joint => after[joint] == seat))
    == height_of(joints.filter(joint => before[joint] == seat))
      + if seat == mover { gained } else { 0 }
}
