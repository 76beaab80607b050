// The state of the interface, and what the player can do to it. keys.stet says which key does what.
import ./book { Book, Record }
import ./book_file { Receipt }
import ./picture
import ./pilot { Pilot }
import ./race { Class, Contest, Race, heat_count }
import ./run { Gap }
import ./skier { Steer }
import ./slope { Row }

pub type Screen =
  | title
  | racing  // The race moves only on this screen.
  | paused
  | heat_results
  | final_results
  | looking(at: Row)  // The title card or the results are put away, to show the slope.
  | list

pub type App {
  pub readonly race: Race,
  pub readonly screen: Screen = :title,
  // The book as it was last read, or none if it couldn't be. It's frozen because every event copies
  // the App.
  pub readonly book: Frozen<Book>? = Frozen.of(Book.new()),
  // Other games may set records too, so the view reads the book again whenever this is true.
  pub readonly wants_book: Bool = true,
  // The record that stood when heat 1 started.
  to_beat: Record? = none,
  // What came of saving the race, once it's over. A coached race isn't saved, and has none.
  pub readonly receipt: Receipt? = none,
  // The position in the list of records that the player has moved to.
  pub readonly chosen: Size = 0,
  // The coach, while it has the player's skis.
  coach: Pilot? = none,
  // Whether the player's clock has run while the coach had the skis, in any heat of this race.
  pub readonly is_coached: Bool = false,
}
  // Until there's a new race, the hill changes only while a heat is being skied.
  claim every method except [play_again, choose_class, open_chosen, steer, tick] {
    identical(@race.hill, old @race.hill)
  }
  claim every method except [play_again, choose_class, open_chosen] {
    old @screen is :racing or identical(@race.hill, old @race.hill)
  }

  // **A race that has started is never replaced before it's over,** and keeps its class.
  claim if @screen is :title { is_unstarted(@race) }
  claim if @screen is :list { is_unstarted(@race) or @race.is_over() }
  claim if @screen is :looking(_) { is_unstarted(@race) or @race.is_heat_over() }
  claim every method {
    if (old self).is_mid_race() {
      (@is_mid_race() or @screen is :final_results) and @race.contest == old @race.contest
    }
  }

  // The results are never shown early.
  claim if @screen is :heat_results { @race.is_heat_over() and not @race.is_over() }
  claim if @screen is :final_results { @race.is_over() }

  // The coach comes only when it's called and leaves at the player's finish, so no heat starts with
  // it.
  claim every method except [toggle_coach] {
    if old @coach is none { @coach is none }
  }
  claim if @coach is not none {
    @screen is :racing | :paused and not @race.player().run.is_finished()
  }
  claim if @coach is some(coach) { coach.has_planned(@race.hill.gates) }

  // Only a tick makes a race coached, and it stays so until it's replaced by one that's unstarted.
  claim every method except [tick] {
    @is_coached == old @is_coached or not @is_coached and is_unstarted(@race)
  }

pub fn App.new(heap: u32, class: Class = :tablespoon) -> App { App { race: Race.new(heap, class) } }

spec fn is_unstarted(race: Race) -> Bool { race.heat == 1 and race.ticks == 0 }

spec fn App.is_mid_race(self) -> Bool {
  @screen is :racing | :paused | :heat_results
    or @screen is :looking(_) and @race.is_heat_over() and not @race.is_over()
}

pub fn App.has_started(self) -> Bool { @screen is :racing | :paused or @race.ticks > 0 }

// The card that belongs with the race as it stands, outside a heat.
fn card_for(race: Race) -> Screen {
  if not race.is_heat_over() { return :title }
  if race.heat < heat_count { :heat_results } else { :final_results }
}

// Moves one class down or up. The rivals plan their lines as a race is made, so this makes a new
// one, which can't depend on the classes that were passed on the way.
pub fn App.choose_class(edit self, is_harder: Bool) {
  proved require @screen is :title
  claim @race.contest.heap == old @race.contest.heap

  position = Int(@race.contest.class) + if is_harder { 1 } else { -1 }
  if Class.all.get(position) is some(class) { self = App.new(@race.contest.heap, class) }
}

pub fn App.start_race(edit self) {
  proved require @screen is :title

  (@screen, @wants_book) = (:racing, true)
}

pub fn App.start_next_heat(edit self) {
  proved require @screen is :heat_results

  // Getting from one heat to the next moves no grain and no gate.
  claim identical(@race.hill, old @race.hill)

  @race.start_next_heat()
  @screen = :racing
}

// This does nothing outside a heat, since a stall or a trip to the shell can come on any screen.
pub fn App.pause(edit self) {
  claim identical(@race, old @race)

  if @screen is :racing { @screen = :paused }
}

pub fn App.carry_on(edit self) {
  proved require @screen is :paused
  claim identical(@race, old @race)

  @screen = :racing
}

pub fn App.is_coach_steering(self) -> Bool { @coach is not none }

// Hands the player's skis to the coach, or takes them back.
pub fn App.toggle_coach(edit self) {
  proved require @screen is :racing and not @race.player().run.is_finished()
  claim identical(@race, old @race)

  @coach = if @is_coach_steering() { none } else { Pilot.coach(@race.hill.gates) }
}

// The key that the coach presses before the next tick.
fn App.coach_key(self) -> Steer? {
  claim if @coach is none { result is none }

  (try @coach).choose(@race.player().run.skier, @race.hill.gates, @race.ticks)
}

pub fn App.steer(edit self, steer: Steer) {
  proved require @screen is :racing

  @coach = none
  @race.steer(steer)
}

// The race a tick later, for a player with no coach who presses that key or none. Only a claim uses
// this.
fn by_hand(take race: Race, key: Steer?) -> Race {
  if key is some(steer) { race.steer(steer) }
  race.tick()
  race
}

pub fn App.tick(edit self) {
  // **The coach can do nothing that the player couldn't do with the keys.**
  claim if old @screen is :racing { identical(@race, by_hand(old @race, (old self).coach_key())) }

  claim @is_coached
    == (old @is_coached
      or old @screen is :racing
        and old @coach is not none
        and (old @race).player().run.is_under_way())

  if @screen is not :racing { return }
  if @is_coach_steering() and @race.player().run.is_under_way() { @is_coached = true }

  // A rival turns partway through a tick, but the coach has to turn between two, as the keys do.
  if @coach_key() is some(key) { @race.steer(key) }
  @race.tick()
  if @race.player().run.is_finished() { @coach = none }
  if @race.is_heat_over() { @screen = card_for(@race) }
}

// The row of the hill to keep in view.
pub fn App.focus(self) -> Row {
  if @screen is :looking(row) { row } else { @race.player().run.skier.cell().row }
}

// Moves a picture that's `rows` tall down the hill, or up if `down` is negative.
pub fn App.look(edit self, down: picture.Scroll, rows: Size) {
  proved require @screen is :title | :heat_results | :final_results | :looking(_)

  @screen = :looking(picture.scrolled(@focus(), down, rows))
}

pub fn App.stop_looking(edit self) {
  proved require @screen is :looking(_)

  @screen = card_for(@race)
}

pub fn App.see_book(edit self, take book: Book?) {
  // **Nothing in the book changes the race.**
  claim identical(@race, old @race)

  // Once heat 1 has started, the book isn't wanted again until the race is over.
  if not @race.is_over() { @to_beat = book?.records.get(@race.contest) }
  @book = if book is some(found) { Frozen.of(found) } else { none }
  @wants_book = false
}

// How far the player's latest split is behind the record's, which is negative if they're ahead.
pub fn App.gap(self) -> Gap? {
  splits = @race.player().splits
  (try splits.last()) - (try @to_beat?.splits.get(splits.size - 1))
}

pub fn App.keep_receipt(edit self, receipt: Receipt) { @receipt = receipt }

// Spills the same heap afresh, or the one with the next number.
pub fn App.play_again(edit self, is_new_heap: Bool) {
  // A race is never thrown away before it's over.
  proved require @screen is :final_results | :looking(_) and @race.is_over()
  claim @race.contest.class == old @race.contest.class

  heap = @race.contest.heap
  self = App.new(if is_new_heap { heap +% 1 } else { heap }, @race.contest.class)
}

pub fn App.open_list(edit self) {
  proved require @screen is :title | :final_results

  (@screen, @chosen, @wants_book) = (:list, 0, true)
}

pub fn App.close_list(edit self) {
  proved require @screen is :list

  (@screen, @wants_book) = (card_for(@race), true)
}

fn App.listed_at(self, position: Int) -> Contest? {
  book = try @book
  if 0 <= position < book.records.size { book.recent(position) } else { none }
}

// Moves up or down the list, stopping at the ends.
pub fn App.choose_record(edit self, is_down: Bool) {
  proved require @screen is :list

  position = @chosen + if is_down { 1 } else { -1 }
  if @listed_at(position) is not none { @chosen = position }
}

// Brings up the title card for the chosen record's heap and class.
pub fn App.open_chosen(edit self) {
  proved require @screen is :list

  if @listed_at(@chosen) is some(contest) { self = App.new(contest.heap, contest.class) }
}
