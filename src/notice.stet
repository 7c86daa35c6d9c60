// What the line below the details tells the dispatcher.
import ./transfer { Marked, Plan }
import ./words

// A Size is a transfer's number, and a Text is a station's or a van's name.
pub type Notice =
  | accepted(Size, Plan)
  | too_old_to_accept
  | canceled(Size)
  | marked(Size, Marked)
  | too_late_to_mark(Size)
  | no_more_fit
  | load_cut(shown: Int, wanted: Int)
  | moved_to_station(Text)
  | moved_to_transfer(Size)
  | moved_to_nothing
  | on_duty(Text)
  | off_duty(Text)
  | sent_home(Text)

pub fn Notice.message(self) -> Text {
  match self {
    :accepted(number, plan) => {
      (van, load) = (words.for_van(plan.van), words.bikes(plan.bikes))
      "Accepted #{number}{van}: {load} from {plan.source.name} to {plan.destination.name}."
    }
    :too_old_to_accept => "Not accepted: the counts have grown too old."
    :canceled(number) => "Canceled #{number}."
    :marked(number, :pickup(name)) => "Marked as done: #{number}'s pickup at {name}."
    :marked(number, :delivery(name)) => "Marked as done: #{number}'s delivery to {name}."
    :too_late_to_mark(number) => "Not marked: #{number} has expired."
    :no_more_fit => "No more bikes would fit the van and both stations."
    :load_cut(shown, wanted) => "Only {shown} of the {wanted} that you chose would fit now."
    :moved_to_station(name) => "The selection has moved to {name}."
    :moved_to_transfer(number) => "The selection has moved to #{number}."
    :moved_to_nothing => "The selection has moved. No row is selected."
    :on_duty(van) => "{van} is on duty."
    :off_duty(van) => "{van} is off duty."
    :sent_home(van) => "{van} is empty and at its depot."
  }
}
