// Checks the ids in a kernel's list of pins or moves.

import ./proposal { Proposal }
import ./task { Task }
import ./verdict { Verdict }

pub spec fn is_known(tasks: [Task], id: u32) -> Bool {
  any task in tasks { task.id == id }
}

// Whether each id is that of one of the tasks, and is only there once.
pub spec fn is_good_list(tasks: [Task], ids: [u32]) -> Bool {
  every at, id in ids {
    is_known(tasks, id) and every earlier in 0..at { ids[earlier] != id }
  }
}

// Whether a verdict names the first id that's unknown or repeated, and says which it is.
pub spec fn names_first_bad_id(verdict: Verdict, tasks: [Task], ids: [u32]) -> Bool {
  any at, id in ids {
    is_good_list(tasks, ids[..at])
      and if is_known(tasks, id) {
        verdict == :repeated_id(id) and ids[..at].has(id)
      } else {
        verdict == :unknown_id(id)
      }
  }
}

// However long the list is, this stops once it has seen one more id than there are tasks.
pub fn first_bad_id<T>(proposal: Proposal, list: [T], id_of: pure fn(T) -> u32) -> u32? {
  spec tasks = proposal.originals()
  spec ids = list.map(item => id_of(item))
  claim (result is none) == is_good_list(tasks, ids)
  claim if result is some(id) { names_first_bad_id(refusal_of_id(proposal, id), tasks, ids) }

  for at, item in list {
    invariant is_good_list(tasks, ids[..at])

    id = id_of(item)
    if not has_id(proposal, id) or list[..at].any(earlier => id_of(earlier) == id) { return id }
  }

  none
}

pub fn refusal_of_id(proposal: Proposal, bad_id: u32) -> Verdict {
  if has_id(proposal, bad_id) { :repeated_id(bad_id) } else { :unknown_id(bad_id) }
}

fn has_id(proposal: Proposal, id: u32) -> Bool {
  claim result == is_known(proposal.originals(), id)

  proposal.last.id == id or proposal.earlier.any(task => task.id == id)
}
