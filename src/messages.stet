// What a run and a guest tell each other. The run makes every decision, and the guest only carries
// bytes to and from its children.
import bytes { Bytes }
import ./ledger { WorkerId }
import ./processes { Jobs }

pub type ChildNews = started(pid: Int) | printed(List<u8>) | ended(how: Text)

pub type FromGuest =
  | hello(Jobs)
  | child(WorkerId, ChildNews)
  | leaving  // The run wraps up its children, and then closes the connection.
  | goodbye  // It has killed its children.

pub type FromRun =
  | welcome(lost_after: Duration)
  | start(WorkerId)
  | order(WorkerId, line: Text)
  | kill(WorkerId)
  | ready            // One of the guest's children has been accepted.
  | out_of_attempts  // Each of its workers has used up its attempts.
  | other_search(named: Text, expected: Text)
  | final

pub FromGuest is Bytes
pub FromRun is Bytes
