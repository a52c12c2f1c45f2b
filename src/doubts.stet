// The reasons that an order can be uncertain.
import ./events { Place, Progress }
import ./fields { Problem }
import ./gaps { Gap }

pub type Doubt =
  | gap(Gap)
  | broke_off(Place)
  | no_new_order
  | missing_request(id: Text)
  | unanswered(id: Text)
  | unknown_fill(place: Place, target: Text)
  | corrected_after_bust(place: Place, target: Text)
  | unexplained_change(place: Place, quantity: i128)
  | unseen_progress(place: Place, progress: Progress)
  | unseen_total(place: Place, total: Int)
  | second_order(first: Place, second: Place)
  | unclear_rejection(place: Place)
  | shared_id(id: Text)
  | unclear_order(first: Place, second: Place)
  | conflict(kept: Place, other: Place)
  | unreadable(place: Place, problem: Problem)

pub fn Doubt.description(self) -> Text {
  match self {
    :gap(gap) => "it was open during a gap: {gap.description}"
    :broke_off(place) => "nothing was heard of it after a session broke off at {place.text()}"
    :no_new_order => "the message that placed the order is missing"
    :missing_request(id) => "the request for {id} is missing"
    :unanswered(id) => "the request for {id} has no answer"
    :unknown_fill(place, target) => "{place.text()} changes fill {target}, which is missing"
    :corrected_after_bust(place, target) => {
      "{place.text()} corrects fill {target}, which had been canceled"
    }
    :unexplained_change(place, quantity) => {
      "at {place.text()} the exchange's filled quantity has an unexplained change of {quantity}"
    }
    :unseen_progress(place, progress) => {
      "{place.text()} says that it's {progress.text}, but no report shows how"
    }
    :unseen_total(place, total) => {
      "{place.text()} says that {total} was filled, which its fills never came to"
    }
    :second_order(first, second) => {
      "{second.text()} accepts it under another OrderID than {first.text()}, "
        + "so there may be two orders"
    }
    :unclear_rejection(place) => "{place.text()} may reject the order, or only its second copy"
    :shared_id(id) => "it shares {id} with another order, and a report may be about either"
    :unclear_order(first, second) => "{second.text()} may have come before {first.text()}"
    :conflict(kept, other) => "{other.text()} repeats {kept.text()} but says something else"
    :unreadable(place, problem) => "{place.text()} can't be used, as {problem.description()}"
  }
}
