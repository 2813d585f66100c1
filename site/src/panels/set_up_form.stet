// The form on which friends take their seats. On the page, each is called a place.
import unicode
import widgets/dialog
import ../rules/children { Child, Rival, Seat, by_seat, seats }
import ../rules/hand { Hand }
import ../rules/set_up { Problem, SetUp, longest_name, problem_with }

// A place keeps what was typed in it while it holds a rival.
data Place { rival: Rival? = none, name: Text = "", hand: Hand = :fair }

fn place_of(child: Child) -> Place {
  match child {
    :person(name, hand) => Place { name, hand }
    :rival(rival) => Place { rival }
  }
}

fn Place.child(self) -> Child {
  if @rival is some(rival) { :rival(rival) } else { :person(unicode.trim(@name), @hand) }
}

fn first_places(last: SetUp?) -> [Place; 4] {
  if last is some(set_up) { return by_seat(seat => place_of(set_up[seat])) }
  [Place {}, Place {}, Place { rival: :mina }, Place { rival: :theo }]
}

fn explain(problem: Problem, children: [Child; 4]) -> Text {
  match problem {
    :too_few_people => "At least two places need a person."
    :no_name(seat) => "The person in place {seat + 1} needs a name."
    :long_name(seat) => "The name in place {seat + 1} has more than {longest_name} characters."
    :shared_name(first, second) =>
      "Places {first + 1} and {second + 1} can't both be called {children[first].name()}."
  }
}

pub view SetUpForm(last: SetUp?, on.start: SetUp, on.cancel) {
  var places = first_places(last)
  var has_tried = false
  live children = by_seat(seat => @places[seat].child())

  fn start() {
    if SetUp.of(@children) is some(set_up) { on.start(set_up) } else { @has_tried = true }
  }

  <dialog.Dialog class="set-up" aria-label="Play with friends" on.close={on.cancel()}>
    <form on.submit={start()}>
      <h2 tabindex="-1" autofocus>"Play with friends"</h2>
      <p class="muted">
        "Fill the four places, from left to right. A beginner can have a better hand."
      </p>
      <div class="places">
        for seat in seats { <PlaceFields seat={seat} place={edit @places[seat]}/> }
      </div>
      <footer>
        if @has_tried and problem_with(@children) is some(problem) {
          <p class="problem named" role="alert">{explain(problem, @children)}</p>
        }
        <button type="button" on.click={on.cancel()}>"Cancel"</button>
        <button class="primary">"Start"</button>
      </footer>
    </form>
  </dialog.Dialog>
}

view PlaceFields(seat: Seat, edit place: Place) {
  live number = seat + 1

  <div class="place seat-{seat}">
    <label class="occupant">
      <strong>"Place {@number}"</strong>
      <select
        value={@place.rival?.name else "person"}
        on.change={@place.rival = Rival.from_name(value)}
      >
        <option value="person">"A person"</option>
        for rival in Rival.all {
          <option value={rival.name}>"{rival.label} ({rival.hand.label})"</option>
        }
      </select>
    </label>
    if @place.rival is none {
      <label>
        "Name"
        <input
          aria-label="Name in place {@number}"
          autocomplete="off"
          autocorrect="off"
          spellcheck="false"
          value={edit @place.name}
        />
      </label>
      <label>
        "Hand"
        <select aria-label="Hand in place {@number}" value={edit @place.hand}>
          for hand in Hand.all { <option value={hand.name}>{hand.label}</option> }
        </select>
      </label>
    }
  </div>
}
