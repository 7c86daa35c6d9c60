// The dispatcher's own number of bikes for the suggestion on the screen.
part of desk

// What makes a suggestion the same one, while its load and its times change. The stations are ids.
data SuggestionKey { tab: Tab, row: RowKey, van: Text?, source: Text, destination: Text }

// The dispatcher's number of bikes for one suggestion.
data Choice { key: SuggestionKey, bikes: VanSize }

fn Desk.suggestion_key(self) -> SuggestionKey? {
  some(:send(plan)) = @advice else return none
  SuggestionKey {
    tab: @selection.tab,
    row: @key_of(try @selected_shortage()),
    van: plan.van,
    source: plan.source.id,
    destination: plan.destination.id,
  }
}

// The dispatcher's number, which was `had`, has stayed if its suggestion has, and is otherwise
// gone.
spec fn Desk.follows_choice(self, had: Choice?) -> Bool {
  if had is some(made) and @suggestion_key() == made.key { @choice == had } else { @choice is none }
}

// The suggestion on the screen. It has the dispatcher's number of bikes, or as many of them as fit.
pub fn Desk.offer(self) -> Plan? {
  claim (result is not none) == (@advice is some(:send(_)))

  // Only its load can differ from the program's own, and only by the dispatcher's choice.
  claim if result is some(shown) and @advice is some(:send(own)) {
    identical(shown, Plan { ..own, bikes: shown.bikes })
      and shown.bikes
        == if @choice is some(made) {
          min(made.bikes, largest_load(own, @ahead.city, @vans))
        } else {
          own.bikes
        }
  }

  // No driver is sent for bikes that won't be there, or with more than the van or the docks take.
  claim if result is some(shown) {
    1 <= shown.bikes and could_move(shown, shown.bikes, @ahead.city, @vans)
  }

  some(:send(plan)) = @advice else return none
  made = @choice else return plan
  Plan { ..plan, bikes: min(made.bikes, largest_load(plan, @ahead.city, @vans)) }
}

// The warning for while the dispatcher's number doesn't fit, which the driver may have been told.
pub fn Desk.load_problem(self) -> Notice? {
  (wanted, shown) = (try @choice?.bikes, try @offer()?.bikes)
  if shown < wanted { :load_cut(shown, wanted) } else { none }
}

// Adds this many bikes to the load on the screen, or takes them off if it's negative.
fn Desk.change_load(edit self, step: Int) {
  proved require not @selection.has_strayed

  // It changes no transfer or forecast, and nothing of the suggestion but its load.
  claim identical(self, Desk { ..old self, choice: @choice, notice: @notice })
  claim if old @advice is not some(:send(_)) { identical(self, old self) }
  claim if (old self).offer() is some(before) and @advice is some(:send(own)) {
    asked = before.bikes + step
    is_possible = 1 <= asked <= largest_load(own, @ahead.city, @vans)
    @offer() is some(after) and after.bikes == if is_possible { asked } else { before.bikes }
  }

  some(:send(own)) = @advice else return
  (some(shown), some(key)) = (@offer(), @suggestion_key()) else panic("advice is for a row")
  bikes = shown.bikes + step
  if bikes > largest_load(own, @ahead.city, @vans) {
    @notice = :no_more_fit
  } else if bikes >= 1 {
    @choice = Choice { key, bikes }
  }
}
