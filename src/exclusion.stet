// The committee's decision to set some of a club's results aside.
import ./terms { Reason }

// `race` is an id and `boat` a code, and each narrows what's covered. `by` is the id of the
// committee member who made it.
pub data Exclusion { club: Text, race: Text?, boat: Text?, reason: Reason, by: Text, at: Moment }
