// The lemma behind the count of dependents.
part of holdups

proof fn count_without(marks: [Bool], left_out: MachineId, end: Int) {
  require 0 <= end <= marks.size
  claim range_list(0, end).count(id => marks[id] and id != left_out)
    == marks[..end].count(it => it) - if left_out < end and marks[left_out] { 1 } else { 0 }

  if end > 0 { count_without(marks, left_out, end - 1) }
}
