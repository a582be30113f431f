// The state of the interface, and what the coach can do to it. Nothing here draws or uses a port.
import ./forms { Mistake, PlayerForm }
import ./plan { Plan, Refusal }

pub type Dialog = add_player(PlayerForm)

// What the last key did, or why it did nothing.
pub data Notice { text: Text, is_problem: Bool = false }

pub data App {
  plan: Plan,
  // The cursor, as a position in the plan's players. It's 0 while there are none.
  player: Size = 0,
  dialog: Dialog? = none,
  notice: Notice? = none,
}

pub fn App.new(take plan: Plan) -> App { App { plan } }

// Makes a change to the plan and closes any dialog, or else says why it can't.
fn App.change(edit self, make: fn(edit Plan) fails Refusal | Mistake) -> Bool {
  var changed = copy @plan
  make(edit changed) catch e {
    @refuse(match e {
      Refusal(refusal) => explain(refusal)
      Mistake(mistake) => mistake.message
    })

    return false
  }

  @plan = changed
  @dialog = none
  true
}

fn App.refuse(edit self, text: Str) { @notice = Notice { text, is_problem: true } }

fn explain(refusal: Refusal) -> Text {
  match refusal {
    :shirt_taken(wearer) => "{wearer.name} already wears {wearer.shirt}."
    :over_limit => "That lineup is over the limit, so it can't be approved."
  }
}

// Acts on what was typed into the open dialog.
pub fn App.submit(edit self) {
  match copy @dialog else return {
    :add_player(form) => if @change((edit next) => next.add_player(form.read())) {
      @player = @plan.players.size - 1
    }
  }
}
