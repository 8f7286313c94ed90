// The ranges that a chemist marks by hand, and the reasons to refuse one.

import ./spectrum { Masked, Region }

// What a marked range is to the chemist.
pub type Role =
  // Part of the product.
  | group
  // Part of the product, with this many hydrogens. It sets the scale.
  | reference(Int)
  // Something that's integrated but not counted, with its hydrogens per molecule if they're known.
  | aside(Int?)

pub data Mark { range: Region, role: Role }

// What's wrong with a mark.
pub type Fault =
  | empty
  | backward
  | leaves_spectrum
  | holds_solvent
  // It gives fewer than 1 hydrogen.
  | bad_hydrogens
  // It shares a point with an earlier mark in the list.
  | overlaps
  // An earlier mark in the list is a reference too.
  | second_reference

// The position in the list of the first mark that's at fault, and why it is.
pub data BadMark { mark: Int, fault: Fault }

pub fn Role.hydrogens(self) -> Int? {
  match self {
    :group => none
    :reference(known) => known
    :aside(known) => known
  }
}

// Whether the mark at this position has this fault.
pub spec fn has_fault(marks: [Mark], index: Int, fault: Fault, is_solvent: [Bool]) -> Bool {
  if not 0 <= index < marks.size { return false }

  Mark { range, role } = marks[index]
  match fault {
    :empty => range.start == range.end
    :backward => range.start > range.end
    :leaves_spectrum => range.start < 0 or range.end > is_solvent.size
    :holds_solvent => any at in 0..is_solvent.size { is_solvent[at] and range.holds(at) }
    :bad_hydrogens => role.hydrogens() is some(known) and known < 1
    :overlaps => any earlier in 0..index { marks[earlier].range.overlaps(range) }
    :second_reference => role is :reference(_)
      and any earlier in 0..index { marks[earlier].role is :reference(_) }
  }
}

// Whether the marks are all ones that a call accepts.
pub spec fn are_usable(marks: [Mark], masked: Masked) -> Bool {
  every index, mark in marks {
    masked.is_clear(mark.range)
      and (mark.role.hydrogens() else 1) >= 1
      and every earlier in 0..index {
        not marks[earlier].range.overlaps(mark.range)
          and not (marks[earlier].role is :reference(_) and mark.role is :reference(_))
      }
  }
}

pub fn check(marks: [Mark], masked: Masked) fails BadMark {
  claim succeeds == are_usable(marks, masked)
  claim if fails BadMark { mark, fault } { has_fault(marks, mark, fault, masked.is_solvent) }

  var is_taken = List.filled(masked.is_solvent.size, false), has_reference = false
  for index, mark in marks {
    invariant are_usable(marks[..index], masked)
    invariant has_reference == any earlier in 0..index { marks[earlier].role is :reference(_) }
    invariant is_taken.size == masked.is_solvent.size and every at, taken in is_taken {
      taken == any earlier in 0..index { marks[earlier].range.holds(at) }
    }

    if mark.fault(masked.is_solvent, is_taken, has_reference) is some(fault) {
      fail BadMark { mark: index, fault }
    }

    is_taken[mark.range.start..mark.range.end].fill(true)
    if mark.role is :reference(_) { has_reference = true }
  }
}

// `is_taken` and `has_reference` describe the marks that came before this one.
fn Mark.fault(self, is_solvent: [Bool], is_taken: [Bool], has_reference: Bool) -> Fault? {
  proved require is_taken.size == is_solvent.size

  Region { start, end } = @range
  if start == end { return :empty }
  if start > end { return :backward }
  if start < 0 or end > is_solvent.size { return :leaves_spectrum }
  if is_solvent[start..end].has(true) { return :holds_solvent }
  if @role.hydrogens() is some(known) and known < 1 { return :bad_hydrogens }
  if is_taken[start..end].has(true) { return :overlaps }
  if has_reference and @role is :reference(_) { return :second_reference }
  none
}
