// What a run and a guest tell each other. The run makes every decision, and the guest only carries
// bytes to and from its children.
import bytes { Bytes }
import ./processes { Jobs }

pub type FromGuest = hello(Jobs)

pub type FromRun = welcome(lost_after: Duration)

pub FromGuest is Bytes
pub FromRun is Bytes
