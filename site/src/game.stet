// The puzzle that's being played.
import router
import extra/undo
import ./advice { suggest }
import ./campsite { Campsite }
import ./field { Move }
import ./hike_log
import ./leg { Leg }
import ./logbook
import ./par { par_of }
import ./puzzle { Puzzle }
import ./remarks { Happening, Remarks }
import ./round { Round }
import ./stop { Request, Stop, draw }

// Requests that are closer together than this may be a double click, so they don't accept an offer.
const pause_to_accept = 500ms

// This is chosen once, so that solving it doesn't whisk the player on to the next.
var default_stop = logbook.first_unsolved()

pub live requested = Request.parse(
  router.query("site"),
  router.query("wild"),
  router.query("hike"),
  router.query("leg"),
) else :exactly(@default_stop)

pub var stop = stop_for(@requested)
pub var next_stop = @stop.next(draw())
pub var campsite = @stop.campsite()
pub var puzzle = puzzle_at(@campsite)
pub live par = par_of(@puzzle)
pub live best = if @stop is :hike(leg) { hike_log.best_at(leg) } else { logbook.best_at(@campsite) }
pub var round = Round(@puzzle.start)
pub var history = undo.History<Round>.new()

var remarks = Remarks()

// These are read apart, so that carrying a peg doesn't start the search for a hint again.
pub live refused = @remarks.refused
pub live snag = @remarks.snag
pub live is_hint_offered = @remarks.offered_at is not none
pub live hint_level = @remarks.hint_level

pub live hint = if @hint_level != :nothing { suggest(@puzzle, @round) } else { none }
live hint_costs_a_star = @stop is :hike(leg) and hike_log.hint_costs_a_star(leg)
pub live is_helped = @stop is :hike(leg) and hike_log.is_helped(leg)

pub live is_solved = @puzzle.is_solved_by(@round.pitch)

// The rules compare the round with the puzzle, so these have to be about the same campsite.
tested claim @puzzle.start.pegs == @campsite.pegs and @puzzle.plan == @campsite.plan
tested claim @round.pitch.web == @puzzle.start.web and @round.pitch.wind == @campsite.wind
tested claim @puzzle.start.after(@round.played) == @round.pitch
tested claim if @refused is some(move) { @round.pitch.refusal(move) is not none }
tested claim if @snag is some(shown) { shown.blocked < @round.moves() }

// No hint shows before it's been paid for. The one exception is a hint that was already showing
// when another tab took away the leg's stars or its mark, since that hint stays.
var outside_changes_at_hint = 0

tested claim if @hint is not none and @hint_costs_a_star {
  hike_log.outside_changes > @outside_changes_at_hint
}

fn puzzle_at(site: Campsite) -> Puzzle { site.puzzle() else panic("a campsite breaks the rules") }

// This is asked only on arriving, so that winning a leg doesn't whisk the player on either.
fn stop_for(request: Request) -> Stop {
  match request {
    :exactly(place) => place
    :resume(hike) => :hike(hike_log.leg_to_resume(hike))
  }
}

pub fn open_requested() {
  place = stop_for(@requested)
  if @stop == place { return }
  @stop = place
  @next_stop = @stop.next(draw())
  @campsite = @stop.campsite()
  @puzzle = puzzle_at(@campsite)
  @round = Round(@puzzle.start)
  @history.clear()
  remark_on(:round_changed)
}

pub fn play(move: Move) {
  before = copy @round
  if @round.play(move) is not none { remark_on(:move_refused(move)) }
  if @round != before { finish_step(before) }
}

// Returns false if the strike is refused.
pub fn strike(at: Size) -> Bool {
  before = copy @round
  if @round.strike(@puzzle.start, at) is some(snag) {
    remark_on(:strike_refused(snag))
    return false
  }

  finish_step(before)
  true
}

// Makes a change to the round one step for Undo, and saves the result if it has won.
fn finish_step(take before: Round) {
  remark_on(:round_changed)
  @history.record(before)
  if not @puzzle.is_solved_by(@round.pitch) { return }
  match @stop {
    :trail(_) => logbook.record(@campsite, @puzzle, @round)
    :hike(leg) => hike_log.record(leg, @puzzle, @round)
    :wild(_) => {}
  }
}

pub fn undo_move() {
  remark_on(:round_changed)
  @history.undo(edit @round)
}

pub fn redo_move() {
  remark_on(:round_changed)
  @history.redo(edit @round)
}

pub fn start_over() {
  remark_on(:round_changed)
  @history.record(replace(edit @round, Round(@puzzle.start)))
}

pub fn ask_for_hint() {
  if @hint_costs_a_star and @stop is :hike(leg) {
    now = Clock.monotonic()
    is_accepted = @remarks.offered_at is some(then) and now - then >= pause_to_accept
    if not is_accepted { return remark_on(:hint_offered(now)) }
    accept_offer(leg, now)
  }

  remark_on(:hint_given)
  @outside_changes_at_hint = hike_log.outside_changes
}

pub fn accept_offer(leg: Leg, now: MonotonicTime) {
  // No handler, even one that's added later, can take a star that hasn't been warned of.
  proved require @remarks.offered_at is some(then) and now - then >= 500ms

  hike_log.record_hint(leg)
}

pub fn note_peg_in_hand() { remark_on(:peg_lifted_or_carried) }

fn remark_on(happening: Happening) { @remarks = @remarks.after(happening) }
