// The puzzle that's being played.
import router
import extra/undo
import ./advice { suggest }
import ./campsite { Campsite }
import ./field { Move }
import ./hike_log
import ./leg { Leg }
import ./logbook
import ./par { par_of }
import ./puzzle { Puzzle }
import ./round { Round, Snag }
import ./stop { Request, Stop, draw }

// How much of the next move has been given away. A hint that would cost a star is `offered` first,
// with a warning.
pub type HintLevel = nothing | offered(last_asked: MonotonicTime) | peg | hole

// Requests that are closer together than this may be a double click, so they don't accept an offer.
const pause_to_accept = 500ms

// This is chosen once, so that solving it doesn't whisk the player on to the next.
var default_stop = logbook.first_unsolved()

pub live requested = Request.parse(
  router.query("site"),
  router.query("wild"),
  router.query("hike"),
  router.query("leg"),
) else :exactly(@default_stop)

pub var stop = stop_for(@requested)
pub var next_stop = @stop.next(draw())
pub var campsite = @stop.campsite()
pub var puzzle = puzzle_at(@campsite)
pub live par = par_of(@puzzle)
pub live best = if @stop is :hike(leg) { hike_log.best_at(leg) } else { logbook.best_at(@campsite) }
pub var round = Round(@puzzle.start)
pub var history = undo.History<Round>.new()

// The latest move, if it was refused.
pub var refused: Move? = none

// Why the latest strike couldn't be done, while the status line says so.
pub var snag: Snag? = none

pub var hint_level = HintLevel.nothing
pub live hint = if @hint_level is :peg | :hole { suggest(@puzzle, @round) } else { none }
live hint_costs_a_star = @stop is :hike(leg) and hike_log.hint_costs_a_star(leg)
pub live is_helped = @stop is :hike(leg) and hike_log.is_helped(leg)

pub live is_solved = @puzzle.is_solved_by(@round.pitch)

// The rules compare the round with the puzzle, so these have to be about the same campsite.
tested claim @puzzle.start.pegs == @campsite.pegs and @puzzle.plan == @campsite.plan
tested claim @round.pitch.web == @puzzle.start.web and @round.pitch.wind == @campsite.wind
tested claim @puzzle.start.after(@round.played) == @round.pitch
tested claim if @refused is some(move) { @round.pitch.refusal(move) is not none }
tested claim if @snag is some(shown) { shown.blocked < @round.moves() }

// No hint shows before it's been paid for.
tested claim if @hint is not none { not @hint_costs_a_star }

fn puzzle_at(site: Campsite) -> Puzzle { site.puzzle() else panic("a campsite breaks the rules") }

// This is asked only on arriving, so that winning a leg doesn't whisk the player on either.
fn stop_for(request: Request) -> Stop {
  match request {
    :exactly(place) => place
    :resume(hike) => :hike(hike_log.leg_to_resume(hike))
  }
}

pub fn open_requested() {
  place = stop_for(@requested)
  if @stop == place { return }
  @stop = place
  @next_stop = @stop.next(draw())
  @campsite = @stop.campsite()
  @puzzle = puzzle_at(@campsite)
  @round = Round(@puzzle.start)
  @history.clear()
  clear_remarks()
}

pub fn play(move: Move) {
  before = copy @round
  forget_refusal()
  if @round.play(move) is not none { @refused = move }
  if @round != before { finish_step(before) }
}

// Returns false if the strike is refused.
pub fn strike(at: Size) -> Bool {
  before = copy @round
  withdraw_offer()
  @snag = @round.strike(@puzzle.start, at)
  if @snag is not none { return false }
  finish_step(before)
  true
}

// Makes a change to the round one step for Undo, and saves the result if it has won.
fn finish_step(take before: Round) {
  clear_remarks()
  @history.record(before)
  if not @puzzle.is_solved_by(@round.pitch) { return }
  match @stop {
    :trail(_) => logbook.record(@campsite, @puzzle, @round)
    :hike(leg) => hike_log.record(leg, @puzzle, @round)
    :wild(_) => {}
  }
}

pub fn undo_move() {
  clear_remarks()
  @history.undo(edit @round)
}

pub fn redo_move() {
  clear_remarks()
  @history.redo(edit @round)
}

pub fn start_over() {
  clear_remarks()
  @history.record(replace(edit @round, Round(@puzzle.start)))
}

pub fn ask_for_hint() {
  forget_refusal()
  if @hint_costs_a_star and @stop is :hike(leg) {
    now = Clock.monotonic()
    is_accepted = @hint_level is :offered(last_asked) and now - last_asked >= pause_to_accept
    if not is_accepted {
      @hint_level = :offered(now)
      return
    }

    accept_offer(leg, now)
  }

  @hint_level = if @hint_level is :nothing | :offered(_) { :peg } else { :hole }
}

pub fn accept_offer(leg: Leg, now: MonotonicTime) {
  // No handler, even one that's added later, can take a star that hasn't been warned of.
  proved require @hint_level is :offered(last_asked) and now - last_asked >= 500ms

  hike_log.record_hint(leg)
}

// Whatever takes the warning's place in the status line calls this. A hint that's been given stays.
pub fn withdraw_offer() {
  if @hint_level is :offered(_) { @hint_level = :nothing }
}

pub fn forget_refusal() {
  @refused = none
  @snag = none
}

// A refusal, a hint or the offer of one is about one position, and goes when that changes.
fn clear_remarks() {
  forget_refusal()
  @hint_level = :nothing
}
