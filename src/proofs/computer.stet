// Why a master may stop looking early.
part of computer

proof fn fewer_poles_capture_no_more(scaffold: Scaffold, poles: [Pole], count: Int) {
  require 0 <= count <= poles.size
  claim most_points(scaffold, poles[..count]) <= most_points(scaffold, poles)

  if count < poles.size {
    fewer_poles_capture_no_more(scaffold, poles[..poles.size - 1], count)
  }
}
