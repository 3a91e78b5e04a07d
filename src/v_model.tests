// Plays random jams to a `V` box, and compares each of its commands with a slow model of the rules.
// The model calls none of the hub's code.
import random
import ./command { Command }
import ./jam { Jam }
import ./music { Pitch, Velocity }
import ./pitch_range { PitchRange }
import ./random_jam { Hands, Held, Pace, take_step }
import ./v_box { VBox }
import ./v_subscription { VJob, VRole, VSubscription }

const ranges: List<(Pitch, Pitch)> = [(0, 127), (24, 47), (48, 72), (60, 71), (60, 67), (72, 96)]
const step = 10ms

fn random_subscription(edit rng: random.Rng) -> VSubscription {
  jobs: List<VJob> = [:melody, :bass, :harmony, :harmony]
  var roles = List<VRole>()
  for _ in 0..=rng.below(if rng.below(8) == 0 { 16 } else { 5 }) {
    (low, high) = ranges[rng.below(ranges.size)]
    job = jobs[rng.below(jobs.size)]
    roles.push(VRole { job, parts: u16(rng.below(8)), range: PitchRange { low, high } })
  }

  if rng.below(2) == 0 { return VSubscription { roles } }
  roles[rng.below(roles.size)].job = :arpeggio
  VSubscription { roles, arpeggio_step: step }
}

type Model {
  roles: List<VRole>,
  sounding: List<Int?>,
  hands: Hands,
  next_step: MonotonicTime? = none,
}

fn Model.voices(self, jobs: [VJob]) -> List<Int> {
  List.filled_by(@roles.size, voice => voice).filter(voice => jobs.has(@roles[voice].job))
}

// How many octaves up a note has to go to fit a voice that has its part.
fn octaves(role: VRole, note: Held) -> Int? {
  if Int(role.parts) / Int(2).pow(note.key.part) % 2 == 0 { return none }
  for size in 0..=10 {
    for shift in [size, -size] {
      if role.range.low <= note.pitch + 12 * shift <= role.range.high { return shift }
    }
  }

  none
}

fn Model.place(self, voice: Int, note: Held) -> Int? {
  role = @roles[voice]
  shift = try octaves(role, note)
  if (role.job == :melody and shift > 0) or (role.job == :bass and shift < 0) {
    if @roles.any(other => octaves(other, note) is some(fewer) and fewer.abs() < shift.abs()) {
      return none
    }
  }

  note.pitch + 12 * shift
}

fn Model.is_heard(self, note: Held, voices: [Int]) -> Bool {
  voices.any(voice => @sounding[voice] is some(pitch) and @place(voice, note) == pitch)
}

fn Model.newest_on(self, voice: Int, notes: [Held]) -> Int? {
  notes.find_last_where(note => @is_heard(note, [voice]))
}

fn Model.choose_leads(edit self, has_new_note: Bool) {
  leads = @voices([:melody]) + @voices([:bass])
  for voice in leads {
    if has_new_note or @newest_on(voice, @hands.held) is none { @sounding[voice] = none }
  }

  for voice in leads.filter(lead => @sounding[lead] is none) {
    free =
      @hands.held.filter(note => @place(voice, note) is not none and not @is_heard(note, leads))
    rising = free.sorted_by(note => note.pitch)
    top = rising.last_where(note => note.is_down) else rising.last()
    if (if @roles[voice].job == :melody { top } else { rising.first() }) is some(note) {
      @sounding[voice] = @place(voice, note)
    }
  }
}

fn Model.choose_harmony(edit self, has_new_note: Bool) {
  voices = @voices([:harmony])
  counted = @hands.held.filter(note => not @is_heard(note, @voices([:melody, :bass])))
  for voice in voices {
    if @newest_on(voice, counted) is none { @sounding[voice] = none }
  }

  for at, note in reverse counted {
    if @is_heard(note, voices) { continue }
    able = voices.filter(voice => @place(voice, note) is not none)
    silent = able.first_where(voice => @sounding[voice] is none)
    older = able.filter(voice => has_new_note and @newest_on(voice, counted) is some(n) and n < at)
    if (silent else older.min_by(voice => @newest_on(voice, counted) else 0)) is some(voice) {
      @sounding[voice] = @place(voice, note)
    }
  }
}

// The pitches that the arpeggio voice has, from low to high.
fn Model.turns(self, voice: Int) -> List<Int> {
  others = @voices([:melody, :bass, :harmony])
  left = @hands.held.filter(note => not @is_heard(note, others))
  Set.of(left.filter_map(note => @place(voice, note))).keys().sorted()
}

fn Model.move_up(edit self, voice: Int) {
  turns = @turns(voice)
  @sounding[voice] =
    turns.first_where(pitch => pitch > (@sounding[voice] else -1)) else turns.first()
}

fn Model.choose_arpeggio(edit self, now: MonotonicTime) {
  voice = @voices([:arpeggio]).first() else return
  turns = @turns(voice)
  is_beginning = turns.size > 1 and @next_step is none
  if is_beginning { @next_step = now + step }
  if turns.size <= 1 { @next_step = none }
  if is_beginning or not turns.any(pitch => pitch == @sounding[voice]) { @move_up(voice) }
}

fn Model.commands_since(self, before: [Int?]) -> List<Command> {
  var releases = List<Command>(), attacks = List<Command>()
  for voice, after in @sounding {
    is_kept = before[voice] == after
    if before[voice] is some(pitch) and not is_kept {
      releases.push(:release(u8(voice), Pitch(pitch)))
    }

    pitch = Pitch(after else continue)
    heard = @hands.held.filter(note => @is_heard(note, [voice]))
    velocity = Velocity(heard[heard.size - 1].velocity)
    if not is_kept {
      attacks.push(:start(u8(voice), pitch, velocity))
    } else if heard.any(note => note.is_new) {
      attacks.push(:restrike(u8(voice), pitch, velocity))
    }
  }

  releases + attacks
}

// Follows the jam, and checks that the rules did no harm.
fn Model.follow(edit self, now: MonotonicTime) -> List<Command> {
  all = @voices(VJob.all)
  before = copy @sounding
  heard = @hands.held.filter(note => @is_heard(note, all))
  has_new_note =
    @hands.held.any(note => note.is_new and all.any(at => @place(at, note) is not none))
  @choose_leads(has_new_note)
  @choose_harmony(has_new_note)
  @choose_arpeggio(now)

  expect has_new_note or heard.all(note => @is_heard(note, all))
  for voice in all.filter(at => @sounding[at] is none) {
    expect @hands.held.all(note => @place(voice, note) is none or @is_heard(note, all))
  }

  commands = @commands_since(before)
  for edit note in @hands.held { note.is_new = false }
  commands
}

fn Model.step_arpeggio(edit self, now: MonotonicTime) -> List<Command> {
  if @next_step != now { return [] }
  before = copy @sounding
  @move_up(@voices([:arpeggio])[0])
  @next_step = now + step
  @commands_since(before)
}

test "a `V` box follows the rules through a random jam" (seed: u64, pace: Pace, transposes: Bool) {
  var rng = random.new(seed)
  subscription = random_subscription(edit rng)
  var box = VBox(subscription), jam = Jam(), now = Clock.monotonic()
  var model = Model {
    roles: subscription.roles,
    sounding: List.filled(subscription.roles.size, none),
    hands: Hands { transposes },
  }

  for round in 0..80 {
    missed = rng.below(1 + if round == 0 { pace.first_missed } else { pace.later_missed })
    for _ in 0..=missed { take_step(edit rng, edit jam, edit model.hands) }
    expect box.follow(jam, now) == model.follow(now)

    for _ in 0..rng.below(4) {
      now += step / 2
      expect box.step_arpeggio(now) == model.step_arpeggio(now)
    }

    expect box.next_step() == model.next_step
  }

  before = copy model.sounding
  model.sounding.fill(none)
  expect box.silence() == model.commands_since(before)
}
